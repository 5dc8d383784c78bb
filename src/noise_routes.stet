// The pipeline's readings of the background noise.
import error
import json { Json }
import server/http { Request, Response, SignedIn }
import server/verbs { Verbs }
import ./access { Pipeline }
import ./bands { Amplitude, Scale }
import ./inputs { Window, max_batch }
import ./paging { Listing, Paging }
import ./spans { Reading, Span }
import ./state { State, database }

pub fn add_routes(edit router: http.Router<Text>) {
  // allow(mass-assignment): the pipeline is meant to set every field of a reading.
  router.with(inputs.batch_options, group => group.write("POST /noise", add))
  router.read("GET /noise", list)
  router.write("DELETE /noise", remove)
}

data Batch is Json { readings: List<Reading> }
  where readings.size <= max_batch, "must have at most 10,000 readings"

data Added is Json { added: Int }

fn add(pipeline: Pipeline, request: Request, batch: Batch) -> Response {
  database.write(request, pipeline.caller, (state, tx) => {
    var added = 0
    for index, reading in batch.readings {
      inputs.refuse_future("readings[{index}].end", reading.end, tx.now)

      // The pipeline may send it again.
      if state.readings.get(reading.start) == reading { continue }
      if not state.readings_during(reading.span()).limit(1).keys().is_empty() {
        overlap = error.conflict("overlaps a different reading", code: "overlap")
        fail error.with_field(overlap, "readings[{index}]")
      }

      state.readings.insert(reading.start, reading)
      added += 1
    }

    http.json_of(200, Added { added })
  })
}

fn list(_: SignedIn<Text>, request: Request, window: Window, paging: Paging) -> Listing<Reading> {
  span = window.span()
  database.read(request, state => {
    Listing(
      state.readings_during(span).page(paging.cursor, paging.limit, (_, reading) => some(reading))
    )
  })
}

// Both ends are required here, so that a slip can't remove everything.
data Removal is http.Query { from: Moment, to: Moment }
data Removed is Json { removed: Int, has_more: Bool }

fn remove(pipeline: Pipeline, request: Request, removal: Removal) -> Response {
  span = Window { from: removal.from, to: removal.to }.span()
  database.write(
    request,
    pipeline.caller,
    (state, _) => http.json_of(200, remove_batch(edit state, span)),
  )
}

// Removes readings that overlap the window, which makes room for corrected ones.
fn remove_batch(edit state: State, window: Span) -> Removed {
  // Outside the window, no level changes, and so neither does when any band was listening.
  claim if (old state).is_valid() {
    every moment: Moment {
      every level: Amplitude {
        window.has(moment) or state.had_level(moment, level) == (old state).had_level(moment, level)
      }
    }
  }

  claim if (old state).is_valid() {
    every scale: Scale {
      every band: Int {
        every moment: Moment {
          window.has(moment)
            or state.was_listening(scale, band, moment)
              == (old state).was_listening(scale, band, moment)
        }
      }
    }
  }

  // Nothing else is touched, and the reply says how many went and whether any are left.
  claim identical(state, State { ..old state, readings: state.readings })
  claim state.readings.sum_change((old state).readings, _ => 1) == -result.removed
  claim if (old state).is_valid() {
    every key: Moment {
      state.readings.row(key) == (old state).readings.row(key)
        or (state.readings.row(key) is none and overlaps_at(old state, key, window))
    }
  }

  claim if (old state).is_valid() {
    result.has_more == any key: Moment { overlaps_at(state, key, window) }
  }

  claim if result.has_more { result.removed == 10_000 }

  found = state.readings_during(window).limit(max_batch + 1).keys()
  batch = found.first_items(max_batch)

  prove if state.is_valid() and found.size == batch.size {
    every key: Moment {
      if overlaps_at(state, key, window) { batch.has(key) }
    }
  }

  for done, start in batch {
    invariant state.readings.sum_change((old state).readings, _ => 1) == -done
    invariant every key: Moment {
      state.readings.row(key)
        == if batch[..done].has(key) { none } else { (old state).readings.row(key) }
    }

    state.readings.remove(start)
  }

  prove if (old state).is_valid() and found.size > batch.size {
    overlaps_at(state, found[batch.size], window)
  }

  Removed { removed: batch.size, has_more: found.size > batch.size }
}

spec fn overlaps_at(state: State, key: Moment, window: Span) -> Bool {
  state.readings.row(key) is some(reading)
    and reading.start < window.end
    and window.start < reading.end
}
