// The researchers' catalog of quakes, which only grows.
import error
import format
import json { Json }
import server/http { Later, Request, Response, SignedIn }
import server/verbs { Verbs }
import ./access { Researcher }
import ./bands { Amplitude }
import ./detections { Detection, Retraction }
import ./inputs { Window }
import ./names { Name }
import ./paging { Listing, Paging }
import ./queries { NoQuery, Only }
import ./retraction_requests { NewRetraction, check_query, not_theirs }
import ./state { database }

pub fn add_routes(edit router: http.Router<Text>) {
  router.write("POST /detections", append)
  router.read("GET /detections", list)
  router.write("POST /detections/:name/retraction", retract)
}

data Entry is Json { name: Name, detection: format.Flat<Detection> }

fn Entry.new(name: Name, detection: Detection) -> Entry {
  Entry { name, detection: format.Flat(detection) }
}

data NewDetection is Json { name: Name, time: Moment, strength: Amplitude }

// A quake has one name and one time, so neither a retry nor a second researcher counts it twice.
fn append(
  researcher: Researcher,
  _query: NoQuery,
  request: Request,
  new: NewDetection,
) -> Response {
  database.write(request, researcher.caller, (state, tx) => {
    inputs.refuse_future("time", new.time, tx.now)
    if state.detections.get(new.name) is some(known) {
      if known.retraction is not none {
        fail error.conflict("a retracted detection has that name", code: "name_taken")
      }

      if known.time == new.time and known.strength == new.strength {
        return http.json_of(200, Entry(new.name, known))
      }

      fail error.conflict("a different detection has that name", code: "name_taken")
    }

    detection = Detection {
      time: new.time,
      strength: new.strength,
      added_by: tx.user_id,
      added_at: tx.now,
    }

    if state.detections.has_conflict(new.name, detection) {
      fail error.conflict("another detection has exactly that time", code: "duplicate")
    }

    state.detections.insert(new.name, detection)
    http.json_of(201, Entry(new.name, detection))
  })
}

fn list(
  _: SignedIn<Text>,
  _query: Only<Window, Paging>,
  request: Request,
  window: Window,
  paging: Paging,
) -> Listing<Entry> {
  span = window.span()
  database.read(request, state => {
    rows = state.detections_during(span)
    paging.page(:detections, rows, (name, detection) => some(Entry(name, detection)))
  })
}

fn retract(
  caller: SignedIn<Text>,
  query: Later<NoQuery>,
  request: Request,
  name: Later<Name>,
  new: Later<NewRetraction>,
) -> Response {
  check_query(caller, query, "a detection")
  (quake, reason) = (name.read(), new.read().reason)
  database.write(request, caller, (state, tx) => {
    var detection = error.found(state.detections.get(quake))
    if not access.may_retract(tx, detection.added_by) { fail not_theirs("a detection") }

    if detection.retraction is none {
      detection.retraction = Retraction { reason, by: tx.user_id, at: tx.now }
      state.detections.put(quake, detection)
    }

    http.json_of(200, Entry(quake, detection))
  })
}
