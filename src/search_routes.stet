// The researchers' record of what they've searched, which only grows.
import json { Json }
import server/http { Later, Request, Response, SignedIn }
import server/verbs { Verbs }
import ./access { Researcher }
import ./bands { Amplitude }
import ./entries { Named, NewRetraction, named }
import ./inputs { Window }
import ./names { Name }
import ./paging { Listing, Paging }
import ./queries { NoQuery, Only }
import ./searches { Search }
import ./spans { max_length }
import ./state { database }

pub fn add_routes(edit router: http.Router<Text>) {
  router.write("POST /searches", append)
  router.read("GET /searches", list)
  router.write("POST /searches/:name/retraction", retract)
}

data NewSearch is Json { name: Name, start: Moment, end: Moment, min_strength: Amplitude }
  where start < end, "must end after it starts"

fn append(researcher: Researcher, _query: NoQuery, request: Request, new: NewSearch) -> Response {
  database.write(request, researcher.caller, (state, tx) => {
    inputs.refuse_future("end", new.end, tx.now)
    if new.end - new.start > max_length { fail inputs.too_long("end") }
    if state.searches.get(new.name) is some(known) {
      has_same_values =
        (known.start, known.end, known.min_strength) == (new.start, new.end, new.min_strength)
      return entries.answer_reuse(new.name, known, has_same_values)
    }

    search = Search {
      start: new.start,
      end: new.end,
      min_strength: new.min_strength,
      added_by: tx.user_id,
      added_at: tx.now,
    }

    state.searches.insert(new.name, search)
    http.json_of(201, named(new.name, search))
  })
}

fn list(
  _: SignedIn<Text>,
  _query: Only<Window, Paging>,
  request: Request,
  window: Window,
  paging: Paging,
) -> Listing<Named<Search>> {
  span = window.span()
  database.read(request, state => {
    paging.page(:searches, state.searches_near(span), (name, search) => {
      if search.end > span.start { some(named(name, search)) } else { none }
    })
  })
}

fn retract(
  caller: SignedIn<Text>,
  query: Later<NoQuery>,
  request: Request,
  name: Later<Name>,
  new: Later<NewRetraction>,
) -> Response {
  entries.retract<Search>(caller, query, request, name, new)
}
