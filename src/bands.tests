const scale = Scale {
  signal_to_noise: 3,
  bands: [Band { name: "small", min_strength: 0.3 }, Band { name: "large", min_strength: 30 }],
}

test "a band is heard up to its limit exactly" {
  expect scale.hears(0, 0.1) and not scale.hears(0, 0.100001)
  expect scale.hears(1, 10) and not scale.hears(1, 10.000001)
}

test "a quake on the edge between two bands is in the stronger one" {
  expect scale.band_of(0.299999) is none
  expect scale.band_of(0.3) == 0 and scale.band_of(29.999999) == 0
  expect scale.band_of(30) == 1 and scale.band_of(1_000_000_000) == 1
}

test "the largest noise and ratio don't overflow" {
  strict = Scale {
    signal_to_noise: 1_000_000,
    bands: [Band { name: "huge", min_strength: 1_000_000_000 }],
  }

  expect strict.hears(0, 1000) and not strict.hears(0, 1_000_000_000)
}
