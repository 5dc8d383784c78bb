// The lead gives a key to the pipeline, and to each researcher and guest.
import codec
import error
import json { Json }
import server/auth
import server/http { Request, Response, Staff }
import server/verbs { Verbs }
import ./access { Role }
import ./names { Name }
import ./paging { Listing, Paging }
import ./queries { NoQuery, Only }
import ./state { database, Key }

pub fn add_routes(edit router: http.Router<Text>) {
  router.write("POST /keys", issue)
  router.read("GET /keys", list)
  router.write("DELETE /keys/:name", revoke)
}

data Holder is Json { name: Name, role: Role }

fn issue(lead: Staff<Text>, _query: NoQuery, request: Request, holder: Holder) -> Response {
  if holder.role is :lead {
    fail error.with_field(error.bad_request("must be guest, researcher or pipeline"), "role")
  }

  database.write(request, lead, (state, tx) => {
    // Callers with one name are one person, so nobody else may have the lead's.
    if state.keys.has(holder.name) or holder.name == tx.user_id {
      fail error.conflict("that name is in use", code: "name_taken")
    }

    token = auth.new_token()
    state.keys.insert(holder.name, Key { role: holder.role, hash: codec.hex(token.hash) })
    http.json_of(201, holder).with_token("token", token)
  })
}

fn list(_: Staff<Text>, _query: Only<Paging>, request: Request, paging: Paging) -> Listing<Holder> {
  database.read(request, state => {
    paging.page(:keys, state.keys.all(), (name, key) => some(Holder { name, role: key.role }))
  })
}

fn revoke(lead: Staff<Text>, _query: NoQuery, request: Request, name: Name) -> Response {
  database.write(request, lead, (state, _) => {
    if not state.keys.has(name) { fail error.not_found() }
    state.keys.remove(name)
    http.empty(204)
  })
}
