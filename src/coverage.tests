import ./bands { BandSetting }
import ./helpers { at, retracted_search, search, span }
import ./missions { Mission, bands_with, floors }

// Its bands start from 2, 4 and 7.
const scale: Scale = BandSetting { signal_to_noise: 2, bands: bands_with([none; 3]) }

test "a weak search inside a strong one, or a retracted one, ends nothing early" {
  searches = [search(0, 9, 7), search(2, 4, 2), search(3, 5, 4), retracted_search(search(6, 20, 0))]
  coverage = Coverage(searches, scale, span(-1, 12))
  weakest = List.filled_by(13, i => coverage.first_stretch(span(i - 1, 12)).weakest_band else 9)
  expect weakest == [9, 2, 2, 0, 0, 1, 2, 2, 2, 2, 9, 9, 9]
}

test "a search that's a millionth too strong for a band does nothing for it" {
  (strength, weakest) = each((bands.Amplitude(4), 1), (4.000001, 2))
  coverage = Coverage([search(0, 9, strength)], scale, span(0, 9))
  expect coverage.first_stretch(span(0, 9)).weakest_band == weakest
}

test "every stretch agrees with the model, and none outside the window is searched" (
  mission: Mission,
  guess: Size,
) {
  searches = mission.searches.map(each => each.search()).sorted_by(each => each.start)
  coverage = Coverage(searches, mission.scale(), mission.window())
  for first in -70..190 {
    stretch = coverage.first_stretch(span(first, 190))
    var bookmark = guess
    expect coverage.next_stretch(span(first, 190), edit bookmark) == stretch
    expect stretch.start == at(first)
    for second in [first, (first + stretch.end.seconds()).floor_div(2), stretch.end.seconds() - 1] {
      is_in_window = mission.window_start <= second < mission.window_end()
      for band in 0..floors.size {
        expect stretch.is_searched(band) == (is_in_window and mission.is_searched(band, second))
      }
    }
  }
}
