// The time that researchers have been through for quakes.
import json { Json }
import ./bands { Amplitude }
import ./detections { Retraction }

pub const longest_search = 24h * 31

// A researcher's word that every quake of at least `min_strength` that could be heard in this time
// has been appended. Finding a window's searches relies on the limit to their length.
pub data Search {
  start: Moment,
  end: Moment,
  min_strength: Amplitude,
  added_by: Text,
  added_at: Moment,
  retraction: Retraction? = none,
} where start < end, end - start <= longest_search

pub Search is Json
