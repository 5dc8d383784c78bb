// Stretches of time. Each includes its start and not its end, so neighbors never share a moment.
import json { Json }
import ./bands { Amplitude }

pub data Span { start: Moment, end: Moment } where start < end, "must end after it starts"
pub Span is Json

pub fn Span.has(self, moment: Moment) -> Bool { @start <= moment < @end }

pub fn Span.overlaps(self, other: Span) -> Bool { @start < other.end and other.start < @end }

// The longest that a posted reading, a search or the window of a removal may last. Without a limit,
// one wrong year could add decades of listening, or erase years of readings for good.
//
// `State.rules` and the claim on `DELETE /noise` write this length out for themselves, on purpose,
// so that a slip here is caught.
pub const max_days = 31
pub const max_length = 24h * max_days

// The background noise throughout a stretch of time.
pub data Reading { start: Moment, end: Moment, level: Amplitude }
  where start < end, "must end after it starts"

pub Reading is Json

pub fn Reading.span(self) -> Span { Span { start: @start, end: @end } }

pub fn Reading.micros(self) -> Int { @end.micros() - @start.micros() }

// Each microsecond from `start` up to `end`. A claim measures time by counting these.
pub spec fn moments(start: Moment, end: Moment) -> List<Moment> {
  decreases end.micros() - start.micros()
  claim result.size == max(end.micros() - start.micros(), 0)
  claim every i in 0..result.size { result[i].micros() == start.micros() + i }

  if end <= start { [] } else { moments(start, end - 1us) + [end - 1us] }
}

pub proof fn moments_join(start: Moment, middle: Moment, end: Moment) {
  require start <= middle <= end
  claim moments(start, end) == moments(start, middle) + moments(middle, end)
}
