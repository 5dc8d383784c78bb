import ./bands { Band, BandSetting }
import ./helpers { reading, span }

const scale: Scale = BandSetting {
  signal_to_noise: 2,
  bands: [Band { name: "small", min_strength: 2 }, Band { name: "large", min_strength: 20 }],
}

fn intervals_of(logbook: Logbook, band: Size) -> List<Span> {
  var intervals = List<Span>()
  logbook.add_intervals(edit intervals, scale, band)
  intervals
}

test "quiet readings that touch are joined, and noise or a gap parts them" {
  readings = [
    reading(0, 2, 1),
    reading(2, 4, 0.5),
    reading(4, 6, 10),
    reading(6, 7, 1),
    reading(8, 9, 1),
  ]
  logbook = Logbook { window: span(0, 99), readings, outages: [] }
  expect intervals_of(logbook, 0) == [span(0, 4), span(6, 7), span(8, 9)]
  expect intervals_of(logbook, 1) == [span(0, 7), span(8, 9)]
}

test "outages that nest, overlap or cross readings are cut out, as is time outside the window" {
  logbook = Logbook {
    window: span(1, 19),
    readings: [reading(0, 10, 1), reading(10, 20, 1)],
    outages: [span(2, 6), span(3, 4), span(5, 7), span(9, 12), span(12, 13), span(30, 40)],
  }

  expect intervals_of(logbook, 0) == [span(1, 2), span(7, 9), span(13, 19)]
}
