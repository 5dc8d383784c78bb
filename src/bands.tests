const scale: Scale = BandSetting {
  signal_to_noise: 3,
  bands: [Band { name: "small", min_strength: 0.3 }, Band { name: "large", min_strength: 30 }],
}

test "a band is heard up to its limit exactly" {
  expect scale.hears(0, 0.1) and not scale.hears(0, 0.100001)
  expect scale.hears(1, 10) and not scale.hears(1, 10.000001)
}

test "a quake on the edge between two bands is in the stronger one" {
  expect scale.band_of(0.299999) is none
  expect scale.band_of(0.3) == 0 and scale.band_of(29.999999) == 0
  expect scale.band_of(30) == 1 and scale.band_of(1_000_000_000) == 1
}

test "the largest noise and ratio don't overflow" {
  strict: Scale = BandSetting {
    signal_to_noise: 1_000_000,
    bands: [Band { name: "huge", min_strength: 1_000_000_000 }],
  }

  expect strict.hears(0, 1000) and not strict.hears(0, 1_000_000_000)
}

// Whether the lead may set bands with these strengths and ratios of their own.
fn are_accepted(wanted: [(Amplitude, Ratio)]) -> Bool {
  bands = wanted.map(((min_strength, ratio)) => {
    Band { name: "from{min_strength.units}", min_strength, signal_to_noise: ratio }
  })

  _ = BandSetting { signal_to_noise: 2, bands }.scale() catch _ { return false }
  true
}

test "ratios are refused only if some level would be heard by a weaker band and not a stronger" {
  expect are_accepted([(2, 1), (20, 10)]) and not are_accepted([(2, 1), (19.999999, 10)])
  expect not are_accepted([(2, 2), (20, 2), (200, 21)])

  // A level has six places, so none is between 0.333333 and a third.
  expect are_accepted([(1, 3), (3.33333, 10)]) and not are_accepted([(1, 3), (3.333329, 10)])

  // No level is over a billion.
  expect are_accepted([(2_000_000, 0.001), (1_000_000_000, 1)])
  expect not are_accepted([(2_000_000, 0.001), (999_999_999.999999, 1)])
}

test "noise drowns out a band from just past its own limit" {
  mixed: Scale = BandSetting {
    signal_to_noise: 2,
    bands: [
      Band { name: "small", min_strength: 2, signal_to_noise: 1.25 },
      Band { name: "medium", min_strength: 8 },
      Band { name: "large", min_strength: 20, signal_to_noise: 5 },
    ],
  }

  expect mixed.count_drowned(1.6) == 0 and mixed.count_drowned(1.600001) == 1
  expect mixed.count_drowned(4) == 1 and mixed.count_drowned(4.000001) == 3
}
