// The pipeline's readings of the background noise.
import error
import json { Json }
import server/http { Request, Response, SignedIn }
import server/verbs { Verbs }
import ./access { Pipeline }
import ./bands { Amplitude, Scale }
import ./inputs { Window, max_batch }
import ./paging { Listing, Paging }
import ./queries { NoQuery, Only }
import ./spans { Reading, Span }
import ./state { State, database }

pub fn add_routes(edit router: http.Router<Text>) {
  // allow(mass-assignment): the pipeline is meant to set every field of a reading.
  router.with(inputs.batch_options, group => group.write("POST /noise", add))
  router.read("GET /noise", list)
  router.write("DELETE /noise", remove)
}

data Batch is Json { readings: List<Reading> }
  where readings.size <= max_batch, "must have at most 10,000 readings"

data Added is Json { added: Int }

// Without a limit, one wrong start could add decades of listening.
const longest_reading = 24h * 31

fn add(pipeline: Pipeline, _query: NoQuery, request: Request, batch: Batch) -> Response {
  database.write(request, pipeline.caller, (state, tx) => {
    var added = 0
    spec before = state.readings
    for index, reading in batch.readings {
      invariant every key: Moment {
        state.readings.row(key) == before.row(key)
          or (state.readings.row(key) is some(saved) and saved.end - saved.start <= longest_reading)
      }

      inputs.refuse_future("readings[{index}].end", reading.end, tx.now)
      if reading.end - reading.start > longest_reading { fail inputs.too_long("readings[{index}]") }

      // The pipeline may send it again.
      if state.readings.get(reading.start) == reading { continue }
      if not state.readings_during(reading.span()).limit(1).keys().is_empty() {
        overlap = error.conflict("overlaps a different reading", code: "overlap")
        fail error.with_field(overlap, "readings[{index}]")
      }

      state.readings.insert(reading.start, reading)
      added += 1
    }

    http.json_of(200, Added { added })
  })
}

fn list(
  _: SignedIn<Text>,
  _query: Only<Window, Paging>,
  request: Request,
  window: Window,
  paging: Paging,
) -> Listing<Reading> {
  span = window.span()
  database.read(request, state => {
    paging.page(:noise, state.readings_during(span), (_, reading) => some(reading))
  })
}

// Both ends are required here, so that a slip can't remove everything.
data Removal is http.Query { from: Moment, to: Moment }
data Removed is Json { removed: Int, has_more: Bool }

// Without a limit, one wrong year could erase years of readings for good.
const longest_removal = 24h * 31

fn remove(
  pipeline: Pipeline,
  _query: Only<Removal>,
  request: Request,
  removal: Removal,
) -> Response {
  // A mistyped window erases nothing, and any other is passed on just as it was asked for.
  claim before remove_batch(_, window) {
    window.start == removal.from
      and window.end == removal.to
      and removal.to.micros() - removal.from.micros() <= 2_678_400_000_000
  }

  span = Window { from: removal.from, to: removal.to }.span()
  database.write(request, pipeline.caller, (state, _) => {
    if span.end - span.start > longest_removal { fail inputs.too_long("to") }
    http.json_of(200, remove_batch(edit state, span))
  })
}

// Cuts the window out of the earliest readings that overlap it, to make room for corrected ones.
fn remove_batch(edit state: State, window: Span) -> Removed {
  // Outside the window, no level changes, and so neither does any band's time of either kind.
  claim if (old state).is_valid() { keeps_levels_outside(state, old state, window) }
  claim if (old state).is_valid() {
    every scale: Scale {
      every band: Int {
        every moment: Moment {
          window.has(moment)
            or (state.was_listening(scale, band, moment)
                == (old state).was_listening(scale, band, moment)
              and state.is_unsearched(scale, band, moment)
                == (old state).is_unsearched(scale, band, moment))
        }
      }
    }
  }

  // Nothing else is touched, and no reading is stretched, or joined to another.
  claim identical(state, State { ..old state, readings: state.readings })
  claim if (old state).is_valid() { state.is_valid() and is_cut_from(state, old state, window) }

  // The reply says how many readings no longer overlap the window, and whether any still do.
  claim if (old state).is_valid() { overlap_change(state, old state, window) == -result.removed }
  claim if (old state).is_valid() {
    result.has_more == any key: Moment { overlaps_at(state, key, window) }
  }

  claim result.removed <= 10_000
  claim if result.has_more { result.removed == 10_000 }

  found = state.readings_during(window).limit(max_batch + 1).to_list()
  batch = found.first_items(max_batch)

  for done, (_, reading) in batch {
    invariant if (old state).is_valid() { state.is_valid() }
    invariant if (old state).is_valid() { is_cut_from(state, old state, window) }
    invariant if (old state).is_valid() { overlap_change(state, old state, window) == -done }
    invariant if (old state).is_valid() {
      every i in done..found.size { state.readings.row(found[i].0) == found[i].1 }
    }

    invariant if (old state).is_valid() and found.size == batch.size {
      every key: Moment {
        if overlaps_at(state, key, window) {
          any i in done..batch.size { found[i].0 == key }
        }
      }
    }

    state.readings.remove(reading.start)
    if reading.start < window.start {
      state.readings.insert(reading.start, Reading { ..reading, end: window.start })
    }

    if window.end < reading.end {
      state.readings.insert(window.end, Reading { ..reading, start: window.end })
    }
  }

  prove if (old state).is_valid() and found.size > batch.size {
    overlaps_at(state, found[batch.size].0, window)
  }

  Removed { removed: batch.size, has_more: found.size > batch.size }
}

spec fn keeps_levels_outside(after: State, before: State, window: Span) -> Bool {
  every moment: Moment {
    every level: Amplitude {
      window.has(moment) or after.had_level(moment, level) == before.had_level(moment, level)
    }
  }
}

// Whether the readings that missed the window are as they were, and each new one is a part of an
// old one that's outside the window, at the same level.
spec fn is_cut_from(after: State, before: State, window: Span) -> Bool {
  every key: Moment {
    after.readings.row(key) == before.readings.row(key)
      or ((before.readings.row(key) is none or overlaps_at(before, key, window))
        and if after.readings.row(key) is some(piece) {
          not overlaps_at(after, key, window) and before.has_reading_around(piece)
        })
  }
}

// How many more readings overlap the window than did before.
spec fn overlap_change(after: State, before: State, window: Span) -> Int? {
  after.readings.sum_change(
    before.readings,
    reading => Int(reading.start < window.end and window.start < reading.end),
  )
}

spec fn overlaps_at(state: State, key: Moment, window: Span) -> Bool {
  state.readings.row(key) is some(reading)
    and reading.start < window.end
    and window.start < reading.end
}
