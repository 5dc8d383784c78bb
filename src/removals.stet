// Cuts a window out of the stored noise, so that the pipeline can post corrected readings.
import json { Json }
import ./bands { Amplitude, Scale }
import ./inputs { max_batch }
import ./spans { Reading, Span }
import ./state { State }

pub data Removed is Json { removed: Int, has_more: Bool }

// Handles only the earliest readings that overlap the window, since other writers have to wait.
pub fn remove_batch(edit state: State, window: Span) -> Removed {
  // Outside the window, no level changes, and so neither does any band's time of either kind.
  claim if (old state).is_valid() { keeps_levels_outside(state, old state, window) }
  claim if (old state).is_valid() {
    every scale: Scale {
      every band: Int {
        every moment: Moment {
          window.has(moment)
            or (state.was_listening(scale, band, moment)
                == (old state).was_listening(scale, band, moment)
              and state.is_unsearched(scale, band, moment)
                == (old state).is_unsearched(scale, band, moment))
        }
      }
    }
  }

  // Nothing else is touched, and no reading is stretched, or joined to another.
  claim identical(state, State { ..old state, readings: state.readings })
  claim if (old state).is_valid() { state.is_valid() and is_cut_from(state, old state, window) }

  // The reply says how many readings no longer overlap the window, and whether any still do.
  claim if (old state).is_valid() { overlap_change(state, old state, window) == -result.removed }
  claim if (old state).is_valid() {
    result.has_more == any key: Moment { overlaps_at(state, key, window) }
  }

  claim result.removed <= 10_000
  claim if result.has_more { result.removed == 10_000 }

  found = state.readings_during(window).limit(max_batch + 1).to_list()
  batch = found.first_items(max_batch)

  for done, (_, reading) in batch {
    invariant if (old state).is_valid() { state.is_valid() }
    invariant if (old state).is_valid() { is_cut_from(state, old state, window) }
    invariant if (old state).is_valid() { overlap_change(state, old state, window) == -done }
    invariant if (old state).is_valid() {
      every i in done..found.size { state.readings.row(found[i].0) == found[i].1 }
    }

    invariant if (old state).is_valid() and found.size == batch.size {
      every key: Moment {
        if overlaps_at(state, key, window) {
          any i in done..batch.size { found[i].0 == key }
        }
      }
    }

    state.readings.remove(reading.start)
    if reading.start < window.start {
      state.readings.insert(reading.start, Reading { ..reading, end: window.start })
    }

    if window.end < reading.end {
      state.readings.insert(window.end, Reading { ..reading, start: window.end })
    }
  }

  prove if (old state).is_valid() and found.size > batch.size {
    overlaps_at(state, found[batch.size].0, window)
  }

  Removed { removed: batch.size, has_more: found.size > batch.size }
}

spec fn keeps_levels_outside(after: State, before: State, window: Span) -> Bool {
  every moment: Moment {
    every level: Amplitude {
      window.has(moment) or after.had_level(moment, level) == before.had_level(moment, level)
    }
  }
}

// Whether the readings that missed the window are as they were, and each new one is a part of an
// old one that's outside the window, at the same level.
spec fn is_cut_from(after: State, before: State, window: Span) -> Bool {
  every key: Moment {
    after.readings.row(key) == before.readings.row(key)
      or ((before.readings.row(key) is none or overlaps_at(before, key, window))
        and if after.readings.row(key) is some(piece) {
          not overlaps_at(after, key, window) and before.has_reading_around(piece)
        })
  }
}

// How many more readings overlap the window than did before.
spec fn overlap_change(after: State, before: State, window: Span) -> Int? {
  after.readings.sum_change(
    before.readings,
    reading => Int(reading.start < window.end and window.start < reading.end),
  )
}

spec fn overlaps_at(state: State, key: Moment, window: Span) -> Bool {
  state.readings.row(key) is some(reading)
    and reading.start < window.end
    and window.start < reading.end
}
