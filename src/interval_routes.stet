// When each band was listening, and when it could have been heard but hasn't been searched for.
import server/http { Request, SignedIn }
import server/verbs { Verbs }
import ./conditions { TimeKind }
import ./inputs { Window }
import ./intervals { Intervals, find_intervals }
import ./names { Name }
import ./paging { PageSize }
import ./queries { Only }
import ./state { database }

pub fn add_routes(edit router: http.Router<Text>) {
  router.with(inputs.report_options, group => {
    group.read("GET /bands/:name/intervals", list)
    group.read("GET /bands/:name/unsearched", list)
  })
}

data Limit is http.Query { limit: PageSize = 1000 }

// `route` is the pattern that matched, and not the path as the caller spelled it.
fn list(
  _: SignedIn<Text>,
  _query: Only<Window, Limit>,
  request: Request,
  name: Name,
  window: Window,
  wanted: Limit,
) -> Intervals {
  claim if succeeds {
    any find_intervals(_, kind, band_name, asked, limit) returned found {
      (kind is :unsearched) == request.route().ends_with("/unsearched")
        and band_name == name
        and asked.start == window.from
        and asked.end == window.to
        and limit == wanted.limit
        and result == found
    }
  }

  span = window.span()
  kind: TimeKind = if request.route().ends_with("/unsearched") { :unsearched } else { :listening }
  database.read(request, state => find_intervals(state, kind, name, span, wanted.limit))
}
