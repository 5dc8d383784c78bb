// What the routes for detections and for searches share. Each is an entry: a researcher appends it
// under a name that's never reused, and it then changes only by being retracted.
import error
import format
import json { Json }
import server/http { Later, Request, Response, SignedIn }
import ./access
import ./detections { Detection }
import ./names { Name }
import ./queries { NoQuery }
import ./retractions { Reason, Retraction }
import ./searches { Search }
import ./state { State, database }

pub trait Entry: Json + Copy + Owned {
  const noun: Literal
  find(state: State, name: Name) -> Self?
  author(self) -> Text
  is_retracted(self) -> Bool
  with_retraction(self, retraction: Retraction) -> Self
  save(self, edit state: State, name: Name)
}

pub Detection is Entry {
  noun = "detection"
  fn find(state: State, name: Name) -> Detection? { state.detections.get(name) }
  fn author(self) -> Text { @added_by }
  fn is_retracted(self) -> Bool { @retraction is not none }
  fn with_retraction(self, retraction: Retraction) -> Detection { Detection { ..self, retraction } }
  fn save(self, edit state: State, name: Name) { state.detections.put(name, self) }
}

pub Search is Entry {
  noun = "search"
  fn find(state: State, name: Name) -> Search? { state.searches.get(name) }
  fn author(self) -> Text { @added_by }
  fn is_retracted(self) -> Bool { @retraction is not none }
  fn with_retraction(self, retraction: Retraction) -> Search { Search { ..self, retraction } }
  fn save(self, edit state: State, name: Name) { state.searches.put(name, self) }
}

// An entry as it's sent, with its name among its fields.
pub data Named<T: Entry> { name: Name, entry: format.Flat<T> }
pub Named<T: Entry> is Json

pub fn named<T: Entry>(name: Name, entry: T) -> Named<T> {
  Named { name, entry: format.Flat(entry) }
}

// Answers a request to append an entry under the name of a known one. Only a repeat succeeds.
pub fn answer_reuse<T: Entry>(name: Name, known: T, has_same_values: Bool) -> Response {
  if known.is_retracted() {
    fail error.conflict("a retracted {T.noun} has that name", code: "name_taken")
  }

  if not has_same_values {
    fail error.conflict("a different {T.noun} has that name", code: "name_taken")
  }

  http.json_of(200, named(name, known))
}

pub data NewRetraction is Json { reason: Reason }

// A handler can't be generic, so each kind of entry has one that just calls this. Any key gets this
// far, so the inputs are read by hand: with a wrong query, a role that may never retract has to get
// 403 and not 400.
pub fn retract<T: Entry>(
  caller: SignedIn<Text>,
  query: Later<NoQuery>,
  request: Request,
  name: Later<Name>,
  new: Later<NewRetraction>,
) -> Response {
  _ = query.read() catch e {
    fail if access.may_ever_retract(caller.role) { e } else { not_theirs(T.noun) }
  }

  (key, reason) = (name.read(), new.read().reason)
  database.write(request, caller, (state, tx) => {
    var entry = error.found(T.find(state, key))
    if not access.may_retract(tx, entry.author()) { fail not_theirs(T.noun) }

    if not entry.is_retracted() {
      entry = entry.with_retraction(Retraction { reason, by: tx.user_id, at: tx.now })
      entry.save(edit state, key)
    }

    http.json_of(200, named(key, entry))
  })
}

fn not_theirs(noun: Literal) -> error.Error {
  error.forbidden("only its author or the lead may retract a {noun}")
}
