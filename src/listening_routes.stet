// When each band was listening, and when it could have been heard but hasn't been searched for.
import error
import json { Json }
import server/http { Request, SignedIn }
import server/verbs { Verbs }
import ./coverage { TimeKind }
import ./inputs { Window }
import ./names { Name }
import ./paging { PageSize }
import ./queries { Only }
import ./spans { Span }
import ./state { State, database }
import ./listening

pub fn add_routes(edit router: http.Router<Text>) {
  router.with(inputs.report_options, group => {
    group.read("GET /bands/:name/intervals", list_intervals)
    group.read("GET /bands/:name/unsearched", list_unsearched)
  })
}

data Limit is http.Query { limit: PageSize = 1000 }

// To get the intervals that didn't fit, ask again with `next_from` as `from`.
data Intervals { items: List<Span>, next_from: Moment? }
Intervals is Json { writes_null = true }

fn list_intervals(
  _: SignedIn<Text>,
  _query: Only<Window, Limit>,
  request: Request,
  name: Name,
  window: Window,
  wanted: Limit,
) -> Intervals {
  claim if succeeds {
    any find_intervals(_, kind, band_name, asked, limit) returned found {
      kind is :listening
        and band_name == name
        and asked.start == window.from
        and asked.end == window.to
        and limit == wanted.limit
        and result == found
    }
  }

  span = window.span()
  database.read(request, state => find_intervals(state, :listening, name, span, wanted.limit))
}

fn list_unsearched(
  _: SignedIn<Text>,
  _query: Only<Window, Limit>,
  request: Request,
  name: Name,
  window: Window,
  wanted: Limit,
) -> Intervals {
  claim if succeeds {
    any find_intervals(_, kind, band_name, asked, limit) returned found {
      kind is :unsearched
        and band_name == name
        and asked.start == window.from
        and asked.end == window.to
        and limit == wanted.limit
        and result == found
    }
  }

  span = window.span()
  database.read(request, state => find_intervals(state, :unsearched, name, span, wanted.limit))
}

// This many readings take about 50 MB to work on.
const max_part_rows = 1_000_000

fn find_intervals(
  state: State,
  kind: TimeKind,
  name: Name,
  window: Span,
  limit: PageSize,
) -> Intervals {
  claim succeeds == (state.scale is some(scale) and scale.bands.any(band => band.name == name))
  claim if succeeds and state.is_valid() and state.scale is some(scale) {
    every band, each in scale.bands {
      if each.name == name {
        every moment: Moment {
          listening.covers(result.items, moment)
            == (window.has(moment)
              and moment < (result.next_from else window.end)
              and state.has_time(kind, scale, band, moment))
        }
      }
    }
  }

  // A stretch of that time is never sent as two intervals.
  claim if succeeds {
    every i in 1..result.items.size { result.items[i - 1].end < result.items[i].start }
  }

  // A page only stops early when it's full, so following `next_from` always gets further.
  claim if succeeds {
    result.items.size <= limit
      and if result.next_from is some(next) {
        result.items.size == limit and result.items[limit - 1].end < next
      }
  }

  scale = error.found(state.scale)
  band = error.found(scale.bands.find_where(each => each.name == name))

  // The window is read a part at a time, until there's an interval that doesn't fit. The parts
  // grow, so that a page that covers years takes only a few.
  var intervals = List<Span>(), cursor = window.start, rows: Int = limit, search_rows: Int = limit
  while cursor < window.end and intervals.size <= limit {
    invariant window.start <= cursor <= window.end
    invariant if state.is_valid() {
      every moment: Moment {
        listening.covers(intervals, moment)
          == (window.start <= moment < cursor and state.has_time(kind, scale, band, moment))
      }
    }

    rest = Span { start: cursor, end: window.end }
    (known, searched) = state.first_coverage(kind, scale, rest, search_rows)
    search_rows = min(2 * search_rows, max_part_rows)
    while cursor < known.end and intervals.size <= limit {
      invariant known.start <= cursor <= known.end
      invariant if state.is_valid() {
        every moment: Moment {
          listening.covers(intervals, moment)
            == (window.start <= moment < cursor and state.has_time(kind, scale, band, moment))
        }
      }

      // The searches may rule out years, whose readings needn't be read.
      ahead = Span { start: cursor, end: known.end }
      stretch = searched.first_stretch(ahead)
      if not searched.allows(kind, band, stretch) {
        cursor = stretch.end
        continue
      }

      part = state.first_part(ahead, rows)
      logbook = state.logbook(part).without(searched.excluded(kind, band, part))
      logbook.add_intervals(edit intervals, scale, band)
      cursor = part.end
      rows = min(2 * rows, max_part_rows)
    }
  }

  Intervals { items: intervals.first_items(limit), next_from: intervals.get(limit)?.start }
}
