// What the routes that retract a detection and a search have in common.
import error
import json { Json }
import server/http { Later, SignedIn }
import ./access
import ./detections { Reason }
import ./queries { NoQuery }

pub data NewRetraction is Json { reason: Reason }

// Any key gets as far as these routes, so their inputs are read by hand: with a wrong query, a role
// that may never retract has to get 403 and not 400.
pub fn check_query(caller: SignedIn<Text>, query: Later<NoQuery>, what: Literal) {
  _ = query.read() catch e {
    fail if access.may_ever_retract(caller.role) { e } else { not_theirs(what) }
  }
}

pub fn not_theirs(what: Literal) -> error.Error {
  error.forbidden("only its author or the lead may retract {what}")
}
