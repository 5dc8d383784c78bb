import ./bands { Amplitude }
import ./detections { Detection }
import ./retractions { Retraction }
import ./searches { Search }
import ./spans { Reading, Span }

// A moment that's this many seconds into 1970.
pub fn at(seconds: Int) -> Moment { Moment.from_seconds(seconds) }

pub fn span(start: Int, end: Int) -> Span { Span { start: at(start), end: at(end) } }

pub fn reading(start: Int, end: Int, level: Amplitude) -> Reading {
  Reading { start: at(start), end: at(end), level }
}

pub fn quake(time: Int, strength: Amplitude) -> Detection {
  Detection { time: at(time), strength, added_by: "ann", added_at: at(0) }
}

pub fn retracted(detection: Detection) -> Detection {
  Detection { ..detection, retraction: Retraction { reason: "wind", by: "ann", at: at(0) } }
}

pub fn search(start: Int, end: Int, min_strength: Amplitude) -> Search {
  Search { start: at(start), end: at(end), min_strength, added_by: "ann", added_at: at(0) }
}

pub fn retracted_search(search: Search, by: Str = "ann") -> Search {
  Search { ..search, retraction: Retraction { reason: "hasty", by, at: at(0) } }
}
