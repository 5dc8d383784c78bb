// The pipeline's readings of the background noise.
import error
import json { Json }
import server/http { Request, Response, SignedIn }
import server/verbs { Verbs }
import ./access { Pipeline }
import ./inputs { Window, max_batch }
import ./paging { Listing, Paging }
import ./queries { NoQuery, Only }
import ./removals { remove_batch }
import ./spans { Reading, max_length }
import ./state { database }

pub fn add_routes(edit router: http.Router<Text>) {
  // allow(mass-assignment): the pipeline is meant to set every field of a reading.
  router.with(inputs.batch_options, group => group.write("POST /noise", add))
  router.read("GET /noise", list)
  router.write("DELETE /noise", remove)
}

data Batch is Json { readings: List<Reading> }
  where readings.size <= max_batch, "must have at most 10,000 readings"

data Added is Json { added: Int }

fn add(pipeline: Pipeline, _query: NoQuery, request: Request, batch: Batch) -> Response {
  database.write(request, pipeline.caller, (state, tx) => {
    var added = 0
    spec before = state.readings
    for index, reading in batch.readings {
      invariant every key: Moment {
        state.readings.row(key) == before.row(key)
          or (state.readings.row(key) is some(saved) and saved.end - saved.start <= max_length)
      }

      inputs.refuse_future("readings[{index}].end", reading.end, tx.now)
      if reading.end - reading.start > max_length { fail inputs.too_long("readings[{index}]") }

      // The pipeline may send it again.
      if state.readings.get(reading.start) == reading { continue }
      if not state.readings_during(reading.span()).limit(1).keys().is_empty() {
        overlap = error.conflict("overlaps a different reading", code: "overlap")
        fail error.with_field(overlap, "readings[{index}]")
      }

      state.readings.insert(reading.start, reading)
      added += 1
    }

    http.json_of(200, Added { added })
  })
}

fn list(
  _: SignedIn<Text>,
  _query: Only<Window, Paging>,
  request: Request,
  window: Window,
  paging: Paging,
) -> Listing<Reading> {
  span = window.span()
  database.read(request, state => {
    paging.page(:noise, state.readings_during(span), (_, reading) => some(reading))
  })
}

// Both ends are required here, so that a slip can't remove everything.
data Removal is http.Query { from: Moment, to: Moment }

fn remove(
  pipeline: Pipeline,
  _query: Only<Removal>,
  request: Request,
  removal: Removal,
) -> Response {
  // A mistyped window erases nothing, and any other is passed on just as it was asked for. This
  // doesn't use `max_length`, since a slip there would then be in the claim too.
  claim before remove_batch(_, window) {
    window.start == removal.from
      and window.end == removal.to
      and removal.to - removal.from <= 31 * 24h
  }

  span = Window { from: removal.from, to: removal.to }.span()
  database.write(request, pipeline.caller, (state, _) => {
    if span.end - span.start > max_length { fail inputs.too_long("to") }
    http.json_of(200, remove_batch(edit state, span))
  })
}
