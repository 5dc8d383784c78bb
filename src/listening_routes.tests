import tasks
import ./bands { Band, Scale }
import ./helpers { at, reading, span }

const scale = Scale { signal_to_noise: 2, bands: [Band { name: "small", min_strength: 2 }] }

test "the first interval of a long mission is found without loading the rest" {
  var state = State { scale }
  for second in 0..100_000 {
    level = if second % 2 == 0 { 1 } else { 10 }
    state.readings.insert(at(second), reading(second, second + 1, bands.Amplitude(level)))
  }

  page = tasks.isolated(
    limits: tasks.Limits { memory: 1 << 20 },
    () => find_intervals(state, "small", span(0, 100_000), 1),
  )

  expect page == Intervals { items: [span(0, 1)], next_from: at(2) }
}
