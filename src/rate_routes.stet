// The quake rates.
import server/http { Request, SignedIn }
import server/verbs { Verbs }
import ./groups { Split }
import ./inputs { Window }
import ./queries { Only }
import ./reports { Report }
import ./state { database }

pub fn add_routes(edit router: http.Router<Text>) {
  router.with(inputs.report_options, group => group.read("GET /rates", report))
}

data Wanted is http.Query { by: Split? }

fn report(
  _: SignedIn<Text>,
  _query: Only<Window, Wanted>,
  request: Request,
  window: Window,
  wanted: Wanted,
) -> Report {
  claim if succeeds {
    any reports.report(_, asked, by) returned made {
      asked.start == window.from
        and asked.end == window.to
        and by == wanted.by
        and identical(result, made)
    }
  }

  span = window.span()
  database.read(request, state => reports.report(state, span, wanted.by))
}
