// The researchers' catalog of quakes, which only grows.
import error
import format
import json { Json }
import server/http { Later, Request, Response, SignedIn }
import server/verbs { Verbs }
import ./access { Researcher }
import ./bands { Amplitude }
import ./detections { Detection, Reason, Retraction }
import ./inputs { Window }
import ./names { Name }
import ./paging { Listing, Paging }
import ./queries { NoQuery, Only }
import ./state { database }

pub fn add_routes(edit router: http.Router<Text>) {
  router.write("POST /detections", append)
  router.read("GET /detections", list)
  router.write("POST /detections/:name/retraction", retract)
}

data Entry is Json { name: Name, detection: format.Flat<Detection> }

fn Entry.new(name: Name, detection: Detection) -> Entry {
  Entry { name, detection: format.Flat(detection) }
}

data NewDetection is Json { name: Name, time: Moment, strength: Amplitude }

// A quake has one name and one time, so neither a retry nor a second researcher counts it twice.
fn append(
  researcher: Researcher,
  _query: NoQuery,
  request: Request,
  new: NewDetection,
) -> Response {
  database.write(request, researcher.caller, (state, tx) => {
    inputs.refuse_future("time", new.time, tx.now)
    if state.detections.get(new.name) is some(known) {
      if known.retraction is not none {
        fail error.conflict("a retracted detection has that name", code: "name_taken")
      }

      if known.time == new.time and known.strength == new.strength {
        return http.json_of(200, Entry(new.name, known))
      }

      fail error.conflict("a different detection has that name", code: "name_taken")
    }

    detection = Detection {
      time: new.time,
      strength: new.strength,
      added_by: tx.user_id,
      added_at: tx.now,
    }

    if state.detections.has_conflict(new.name, detection) {
      fail error.conflict("another detection has exactly that time", code: "duplicate")
    }

    state.detections.insert(new.name, detection)
    http.json_of(201, Entry(new.name, detection))
  })
}

fn list(
  _: SignedIn<Text>,
  _query: Only<Window, Paging>,
  request: Request,
  window: Window,
  paging: Paging,
) -> Listing<Entry> {
  span = window.span()
  database.read(request, state => {
    rows = state.detections_during(span)
    Listing(
      rows.page(paging.cursor, paging.limit, (name, detection) => some(Entry(name, detection)))
    )
  })
}

data NewRetraction is Json { reason: Reason }

// Any key gets this far, so the inputs are read by hand: with a wrong query, a role that may never
// retract has to get 403 and not 400.
fn retract(
  caller: SignedIn<Text>,
  query: Later<NoQuery>,
  request: Request,
  name: Later<Name>,
  new: Later<NewRetraction>,
) -> Response {
  _ = query.read() catch e {
    fail if access.may_ever_retract(caller.role) { e } else { not_theirs() }
  }

  (quake, reason) = (name.read(), new.read().reason)
  database.write(request, caller, (state, tx) => {
    var detection = error.found(state.detections.get(quake))
    if not access.may_retract(tx, detection) { fail not_theirs() }

    if detection.retraction is none {
      detection.retraction = Retraction { reason, by: tx.user_id, at: tx.now }
      state.detections.put(quake, detection)
    }

    http.json_of(200, Entry(quake, detection))
  })
}

fn not_theirs() -> error.Error {
  error.forbidden("only its author or the lead may retract a detection")
}
