// The researchers' catalog of quakes, which only grows.
import error
import json { Json }
import server/http { Later, Request, Response, SignedIn }
import server/verbs { Verbs }
import ./access { Researcher }
import ./bands { Amplitude }
import ./detections { Detection }
import ./entries { Named, NewRetraction, named }
import ./inputs { Window }
import ./names { Name }
import ./paging { Listing, Paging }
import ./queries { NoQuery, Only }
import ./state { database }

pub fn add_routes(edit router: http.Router<Text>) {
  router.write("POST /detections", append)
  router.read("GET /detections", list)
  router.write("POST /detections/:name/retraction", retract)
}

data NewDetection is Json { name: Name, time: Moment, strength: Amplitude }

// A quake has one name and one time, so neither a retry nor a second researcher counts it twice.
fn append(
  researcher: Researcher,
  _query: NoQuery,
  request: Request,
  new: NewDetection,
) -> Response {
  database.write(request, researcher.caller, (state, tx) => {
    inputs.refuse_future("time", new.time, tx.now)
    if state.detections.get(new.name) is some(known) {
      has_same_values = known.time == new.time and known.strength == new.strength
      return entries.answer_reuse(new.name, known, has_same_values)
    }

    detection = Detection {
      time: new.time,
      strength: new.strength,
      added_by: tx.user_id,
      added_at: tx.now,
    }

    if state.detections.has_conflict(new.name, detection) {
      fail error.conflict("another detection has exactly that time", code: "duplicate")
    }

    state.detections.insert(new.name, detection)
    http.json_of(201, named(new.name, detection))
  })
}

fn list(
  _: SignedIn<Text>,
  _query: Only<Window, Paging>,
  request: Request,
  window: Window,
  paging: Paging,
) -> Listing<Named<Detection>> {
  span = window.span()
  database.read(request, state => {
    rows = state.detections_during(span)
    paging.page(:detections, rows, (name, detection) => some(named(name, detection)))
  })
}

fn retract(
  caller: SignedIn<Text>,
  query: Later<NoQuery>,
  request: Request,
  name: Later<Name>,
  new: Later<NewRetraction>,
) -> Response {
  entries.retract<Detection>(caller, query, request, name, new)
}
