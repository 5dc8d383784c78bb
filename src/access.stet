// Who is calling. The lead's token is a setting, and everyone else has a key that the lead issued.
import codec
import error
import json { Json }
import keys
import settings
import server/auth
import server/http
import server/saved_state { Tx }
import server/verbs
import ./state { database }

// The server library knows a role by its number. A higher one doesn't include the lower ones here.
pub table Role | number: Int {
  guest        | 0
  researcher   | 1
  pipeline     | 2
  lead         | 3
}

pub Role is Json

pub fn read_lead_token() -> keys.Key {
  token = Keys.get("LEAD_TOKEN") else fail settings.invalid("LEAD_TOKEN", "is required")
  if not keys.has_min_size(token, 16) {
    fail settings.invalid("LEAD_TOKEN", "must be at least 16 bytes long")
  }

  token
}

pub fn sign_in(request: http.SignInRequest, lead_token: keys.Key) -> auth.SignIn<Text> {
  proof_of_lead = auth.verify_key("lead", request.bearer(), lead_token) catch e {
    return auth.key_unavailable(e)
  }

  if proof_of_lead is not none { return auth.by_proof(proof_of_lead, Role.lead.number) }

  auth.by_hash(request.bearer(), hash => {
    (name, key) = database.state().keys.find(it => it.hash, codec.hex(hash)) else return :unknown
    :found(name, key.role.number)
  })
}

pub check Pipeline { pub caller: http.SignedIn<Text> }

pub Pipeline is verbs.Caller<Text> {
  checks = ["pipeline"]
  fn admit(take by: http.SignedIn<Text>, _given: (), edit _tx: verbs.NoDatabase) -> Pipeline {
    if by.role != Role.pipeline.number { fail error.forbidden("only the pipeline may do that") }
    Pipeline { caller: by }
  }
}

pub check Researcher { pub caller: http.SignedIn<Text> }

pub Researcher is verbs.Caller<Text> {
  checks = ["researcher"]
  fn admit(take by: http.SignedIn<Text>, _given: (), edit _tx: verbs.NoDatabase) -> Researcher {
    if by.role != Role.researcher.number { fail error.forbidden("only a researcher may do that") }
    Researcher { caller: by }
  }
}

pub fn may_ever_retract(role: Int) -> Bool {
  role == Role.lead.number or role == Role.researcher.number
}

pub fn may_retract(tx: Tx, author: Str) -> Bool {
  tx.role == Role.lead.number or (tx.role == Role.researcher.number and tx.user_id == author)
}
