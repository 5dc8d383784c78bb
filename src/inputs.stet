// Inputs that several routes take.
import error
import server/http
import ./spans { Span, max_days }

// The whole range of a Moment, so that a window with no ends misses nothing that was accepted.
const earliest = Moment.checked_from_micros(-(1 << 59)) else panic("that's in a Moment's range")
const latest = Moment.checked_from_micros(1 << 59) else panic("that's in a Moment's range")

// The time that a request is about. An end that's left out is open.
pub data Window is http.Query { from: Moment = earliest, to: Moment = latest }

pub fn Window.span(self) -> Span {
  if @from >= @to {
    fail error.with_field(error.bad_request("must be after from"), "to")
  }

  Span { start: @from, end: @to }
}

// Other writers wait for a change, so no request adds or removes more rows than this.
pub const max_batch = 10_000

pub const batch_options = http.Options { max_body: 2_000_000 }

// A report holds its window's readings in memory. This is enough for about 16 million, which is
// thirty years of one a minute.
pub const report_options = http.Options { memory: 1 << 30 }

const clock_tolerance = 5m

// Nothing has been measured in the future, and one mistyped year could add centuries of listening.
pub fn refuse_future(field: Str, moment: Moment, now: Moment) {
  if moment > now + clock_tolerance {
    fail error.with_field(error.bad_request("is in the future", code: "in_the_future"), field)
  }
}

pub fn too_long(field: Str) -> error.Error {
  error.with_field(error.bad_request("lasts more than {max_days} days", code: "too_long"), field)
}
