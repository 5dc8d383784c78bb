import tasks
import ./bands { Band, BandSetting }
import ./helpers { at, reading, search, span }

const scale: Scale = BandSetting {
  signal_to_noise: 2,
  bands: [Band { name: "small", min_strength: 2 }],
}

test "the first interval of a long mission is found without loading the rest" {
  var state = State { scale }
  for second in 0..100_000 {
    level = if second % 2 == 0 { 1 } else { 10 }
    state.readings.insert(at(second), reading(second, second + 1, bands.Amplitude(level)))
  }

  page = tasks.isolated(
    limits: tasks.Limits { memory: 1 << 20 },
    () => find_intervals(state, :listening, "small", span(0, 100_000), 1),
  )

  expect page == Intervals { items: [span(0, 1)], next_from: at(2) }
}

type Second = calm | windy | down | unmeasured
type Cycle = List<Second> where 1 <= it.size <= 12
type Start = Int where 0 <= it <= 30
type SmallPage = Int where 1 <= it <= 20

const mission_seconds = 20_000

// A mission that repeats the cycle. Seconds with one level share a reading if `joins_readings`, so
// that some missions have far more outages than readings.
fn repeating(cycle: Cycle, joins_readings: Bool) -> State {
  var state = State { scale }, readings = List<spans.Reading>()
  for second in 0..mission_seconds {
    kind = cycle[second % cycle.size]
    if kind is :unmeasured { continue }
    if kind is :down {
      state.outages.put((at(second), at(second + 1)), span(second, second + 1))
    }

    next = reading(second, second + 1, if kind is :windy { 10 } else { 1 })
    if joins_readings
        and readings.last() is some(last)
        and (last.end, last.level) == (next.start, next.level) {
      readings[readings.size - 1].end = next.end
    } else {
      readings.push(next)
    }
  }

  for each in readings { state.readings.insert(each.start, each) }

  state
}

// The right page, found one second at a time.
fn expected_page(cycle: Cycle, from: Int, limit: Int) -> Intervals {
  var items = List<Span>()
  for second in from..mission_seconds {
    if cycle[second % cycle.size] is not :calm { continue }
    if items.last()?.end == at(second) {
      items[items.size - 1].end = at(second + 1)
    } else if items.size == limit {
      return Intervals { items, next_from: at(second) }
    } else {
      items.push(span(second, second + 1))
    }
  }

  Intervals { items, next_from: none }
}

// In a test, CPU time is counted in calls and loop passes, so this is the same on any machine.
test "a page's cost depends on the time that it covers, and not on what comes after it" (
  cycle: Cycle,
  joins_readings: Bool,
  from: Start,
  limit: SmallPage,
) {
  set_time_limit(120s)
  (state, expected) = (repeating(cycle, joins_readings), expected_page(cycle, from, limit))
  seconds_covered = (expected.next_from else at(mission_seconds)).seconds() - from
  page = tasks.isolated(
    limits: tasks.Limits { cpu: :total(5us * (seconds_covered + 20)) },
    () => find_intervals(state, :listening, "small", span(from, mission_seconds), limit),
  )

  expect page == expected
}

test "unsearched time is found without reading the noise that's searched, or the later searches" {
  set_time_limit(120s)
  var state = repeating([:calm], joins_readings: false)
  for start in 0..15_000 by 1000 {
    state.searches.insert("s{start}", search(start, start + 1000, 2))
  }

  for start in 15_001..mission_seconds by 2 {
    state.searches.insert("s{start}", search(start, start + 1, 2))
  }

  page = tasks.isolated(
    limits: tasks.Limits { cpu: :total(500us) },
    () => find_intervals(state, :unsearched, "small", span(0, mission_seconds), 1),
  )

  expect page == Intervals { items: [span(15_000, 15_001)], next_from: at(15_002) }
}
