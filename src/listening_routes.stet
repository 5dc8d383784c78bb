// When each band could be heard.
import error
import json { Json }
import server/http { Request, SignedIn }
import server/verbs { Verbs }
import ./inputs { Window }
import ./names { Name }
import ./paging { PageSize }
import ./spans { Span }
import ./state { database }

pub fn add_routes(edit router: http.Router<Text>) {
  router.with(
    inputs.report_options,
    group => group.read("GET /bands/:name/intervals", list_intervals),
  )
}

data Limit is http.Query { limit: PageSize = 1000 }

// To get the intervals that didn't fit, ask again with `next_from` as `from`.
data Intervals { items: List<Span>, next_from: Moment? }
Intervals is Json { writes_null = true }

fn list_intervals(
  _: SignedIn<Text>,
  request: Request,
  name: Name,
  window: Window,
  wanted: Limit,
) -> Intervals {
  span = window.span()
  database.read(request, state => {
    scale = error.found(state.scale)
    band = error.found(scale.bands.find_where(each => each.name == name))
    intervals = state.logbook(span).intervals(scale, band)
    Intervals {
      items: intervals.first_items(wanted.limit),
      next_from: intervals.get(wanted.limit)?.start,
    }
  })
}
