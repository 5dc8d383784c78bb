// When each band could be heard.
import error
import json { Json }
import server/http { Request, SignedIn }
import server/verbs { Verbs }
import ./inputs { Window }
import ./names { Name }
import ./paging { PageSize }
import ./queries { Only }
import ./spans { Span }
import ./state { State, database }
import ./listening

pub fn add_routes(edit router: http.Router<Text>) {
  router.with(
    inputs.report_options,
    group => group.read("GET /bands/:name/intervals", list_intervals),
  )
}

data Limit is http.Query { limit: PageSize = 1000 }

// To get the intervals that didn't fit, ask again with `next_from` as `from`.
data Intervals { items: List<Span>, next_from: Moment? }
Intervals is Json { writes_null = true }

fn list_intervals(
  _: SignedIn<Text>,
  _query: Only<Window, Limit>,
  request: Request,
  name: Name,
  window: Window,
  wanted: Limit,
) -> Intervals {
  claim if succeeds {
    any find_intervals(_, band_name, asked, limit) returned found {
      band_name == name
        and asked.start == window.from
        and asked.end == window.to
        and limit == wanted.limit
        and result == found
    }
  }

  span = window.span()
  database.read(request, state => find_intervals(state, name, span, wanted.limit))
}

// This many readings take about 50 MB to work on.
const max_part_rows = 1_000_000

fn find_intervals(state: State, name: Name, window: Span, limit: PageSize) -> Intervals {
  claim succeeds == (state.scale is some(scale) and scale.bands.any(band => band.name == name))
  claim if succeeds and state.is_valid() and state.scale is some(scale) {
    every band, each in scale.bands {
      if each.name == name {
        every moment: Moment {
          listening.covers(result.items, moment)
            == (window.has(moment)
              and moment < (result.next_from else window.end)
              and state.was_listening(scale, band, moment))
        }
      }
    }
  }

  // A stretch of listening is never sent as two intervals.
  claim if succeeds {
    every i in 1..result.items.size { result.items[i - 1].end < result.items[i].start }
  }

  // A page only stops early when it's full, so following `next_from` always gets further.
  claim if succeeds {
    result.items.size <= limit
      and if result.next_from is some(next) {
        result.items.size == limit and result.items[limit - 1].end < next
      }
  }

  scale = error.found(state.scale)
  band = error.found(scale.bands.find_where(each => each.name == name))

  // The window is read a part at a time, until there's an interval that doesn't fit. The parts
  // grow, so that a page that covers years takes only a few.
  var intervals = List<Span>(), cursor = window.start, rows: Int = limit
  while cursor < window.end and intervals.size <= limit {
    invariant window.start <= cursor <= window.end
    invariant if state.is_valid() {
      every moment: Moment {
        listening.covers(intervals, moment)
          == (window.start <= moment < cursor and state.was_listening(scale, band, moment))
      }
    }

    part = state.first_part(Span { start: cursor, end: window.end }, rows)
    state.logbook(part).add_intervals(edit intervals, scale, band)
    cursor = part.end
    rows = min(2 * rows, max_part_rows)
  }

  Intervals { items: intervals.first_items(limit), next_from: intervals.get(limit)?.start }
}
