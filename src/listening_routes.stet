// When each band was listening, and when it could have been heard but hasn't been searched for.
import server/http { Request, SignedIn }
import server/verbs { Verbs }
import ./inputs { Window }
import ./intervals { Intervals, find_intervals }
import ./names { Name }
import ./paging { PageSize }
import ./queries { Only }
import ./state { database }

pub fn add_routes(edit router: http.Router<Text>) {
  router.with(inputs.report_options, group => {
    group.read("GET /bands/:name/intervals", list_intervals)
    group.read("GET /bands/:name/unsearched", list_unsearched)
  })
}

data Limit is http.Query { limit: PageSize = 1000 }

fn list_intervals(
  _: SignedIn<Text>,
  _query: Only<Window, Limit>,
  request: Request,
  name: Name,
  window: Window,
  wanted: Limit,
) -> Intervals {
  claim if succeeds {
    any find_intervals(_, kind, band_name, asked, limit) returned found {
      kind is :listening
        and band_name == name
        and asked.start == window.from
        and asked.end == window.to
        and limit == wanted.limit
        and result == found
    }
  }

  span = window.span()
  database.read(request, state => find_intervals(state, :listening, name, span, wanted.limit))
}

fn list_unsearched(
  _: SignedIn<Text>,
  _query: Only<Window, Limit>,
  request: Request,
  name: Name,
  window: Window,
  wanted: Limit,
) -> Intervals {
  claim if succeeds {
    any find_intervals(_, kind, band_name, asked, limit) returned found {
      kind is :unsearched
        and band_name == name
        and asked.start == window.from
        and asked.end == window.to
        and limit == wanted.limit
        and result == found
    }
  }

  span = window.span()
  database.read(request, state => find_intervals(state, :unsearched, name, span, wanted.limit))
}
