// The times when the lander recorded nothing usable, whatever the noise readings say.
import error
import json { Json }
import server/http { Request, Response, SignedIn }
import server/verbs { Verbs }
import ./access { Pipeline }
import ./inputs { Window, max_batch }
import ./paging { Listing, Paging }
import ./queries { NoQuery, Only }
import ./spans { Span }
import ./state { database }

pub fn add_routes(edit router: http.Router<Text>) {
  // allow(mass-assignment): the pipeline is meant to set both ends of an outage.
  router.with(inputs.batch_options, group => group.write("POST /outages", add))
  router.read("GET /outages", list)
  router.write("DELETE /outages", remove)
}

data Batch is Json { outages: List<Span> }
  where outages.size <= max_batch, "must have at most 10,000 outages"

data Added is Json { added: Int }

// Outages may overlap, since two faults can, and may be planned for the future.
fn add(pipeline: Pipeline, _query: NoQuery, request: Request, batch: Batch) -> Response {
  database.write(request, pipeline.caller, (state, _) => {
    size_before = state.outages.size()
    for outage in batch.outages { state.outages.put((outage.start, outage.end), outage) }
    http.json_of(200, Added { added: state.outages.size() - size_before })
  })
}

fn list(
  _: SignedIn<Text>,
  _query: Only<Window, Paging>,
  request: Request,
  window: Window,
  paging: Paging,
) -> Listing<Span> {
  span = window.span()
  database.read(request, state => {
    paging.page(:outages, state.outages.all().before(span.end), (_, outage) => {
      if outage.overlaps(span) { some(outage) } else { none }
    })
  })
}

data Removal is http.Query { start: Moment, end: Moment }

fn remove(
  pipeline: Pipeline,
  _query: Only<Removal>,
  request: Request,
  removal: Removal,
) -> Response {
  database.write(request, pipeline.caller, (state, _) => {
    key = (removal.start, removal.end)
    if not state.outages.has(key) { fail error.not_found() }
    state.outages.remove(key)
    http.empty(204)
  })
}
