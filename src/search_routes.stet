// The researchers' record of what they've searched, which only grows.
import error
import format
import json { Json }
import server/http { Later, Request, Response, SignedIn }
import server/verbs { Verbs }
import ./access { Researcher }
import ./bands { Amplitude }
import ./detections { Retraction }
import ./inputs { Window }
import ./names { Name }
import ./paging { Listing, Paging }
import ./queries { NoQuery, Only }
import ./retraction_requests { NewRetraction, check_query, not_theirs }
import ./searches { Search, longest_search }
import ./state { database }

pub fn add_routes(edit router: http.Router<Text>) {
  router.write("POST /searches", append)
  router.read("GET /searches", list)
  router.write("POST /searches/:name/retraction", retract)
}

data Entry is Json { name: Name, search: format.Flat<Search> }

fn Entry.new(name: Name, search: Search) -> Entry { Entry { name, search: format.Flat(search) } }

data NewSearch is Json { name: Name, start: Moment, end: Moment, min_strength: Amplitude }
  where start < end, "must end after it starts"

fn append(researcher: Researcher, _query: NoQuery, request: Request, new: NewSearch) -> Response {
  database.write(request, researcher.caller, (state, tx) => {
    inputs.refuse_future("end", new.end, tx.now)
    if new.end - new.start > longest_search { fail inputs.too_long("end") }
    if state.searches.get(new.name) is some(known) {
      if known.retraction is not none {
        fail error.conflict("a retracted search has that name", code: "name_taken")
      }

      if (known.start, known.end, known.min_strength) == (new.start, new.end, new.min_strength) {
        return http.json_of(200, Entry(new.name, known))
      }

      fail error.conflict("a different search has that name", code: "name_taken")
    }

    search = Search {
      start: new.start,
      end: new.end,
      min_strength: new.min_strength,
      added_by: tx.user_id,
      added_at: tx.now,
    }

    state.searches.insert(new.name, search)
    http.json_of(201, Entry(new.name, search))
  })
}

fn list(
  _: SignedIn<Text>,
  _query: Only<Window, Paging>,
  request: Request,
  window: Window,
  paging: Paging,
) -> Listing<Entry> {
  span = window.span()
  database.read(request, state => {
    paging.page(:searches, state.searches_near(span), (name, search) => {
      if search.end > span.start { some(Entry(name, search)) } else { none }
    })
  })
}

fn retract(
  caller: SignedIn<Text>,
  query: Later<NoQuery>,
  request: Request,
  name: Later<Name>,
  new: Later<NewRetraction>,
) -> Response {
  check_query(caller, query, "a search")
  (key, reason) = (name.read(), new.read().reason)
  database.write(request, caller, (state, tx) => {
    var search = error.found(state.searches.get(key))
    if not access.may_retract(tx, search.added_by) { fail not_theirs("a search") }

    if search.retraction is none {
      search.retraction = Retraction { reason, by: tx.user_id, at: tx.now }
      state.searches.put(key, search)
    }

    http.json_of(200, Entry(key, search))
  })
}
