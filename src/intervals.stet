// Finds one page of a band's listening time, or of its unsearched time.
//
// A page shouldn't cost more for the years that come after it, so the window is read a part at a
// time, until there's an interval that doesn't fit. `find_intervals` reads the searches in parts,
// and within each of those, `Walk.advance` reads the noise in parts. The two are sized separately,
// because a few searches can rule out years of noise, which then needn't be read at all.
import error
import json { Json }
import ./bands { Scale }
import ./conditions { TimeKind }
import ./coverage { Coverage }
import ./logbooks { are_apart, covers }
import ./names { Name }
import ./paging { PageSize }
import ./spans { Span }
import ./state { State }

// To get the intervals that didn't fit, ask again with `next_from` as `from`.
pub data Intervals { items: List<Span>, next_from: Moment? }
pub Intervals is Json { writes_null = true }

pub fn find_intervals(
  state: State,
  kind: TimeKind,
  name: Name,
  window: Span,
  limit: PageSize,
) -> Intervals {
  claim succeeds == (state.scale is some(scale) and scale.bands.any(band => band.name == name))
  claim if succeeds and state.is_valid() and state.scale is some(scale) {
    every band, each in scale.bands {
      if each.name == name {
        every moment: Moment {
          covers(result.items, moment)
            == (window.has(moment)
              and moment < (result.next_from else window.end)
              and state.has_time(kind, scale, band, moment))
        }
      }
    }
  }

  // A stretch of that time is never sent as two intervals.
  claim if succeeds {
    every i in 1..result.items.size { result.items[i - 1].end < result.items[i].start }
  }

  // A page only stops early when it's full, so following `next_from` always gets further.
  claim if succeeds {
    result.items.size <= limit
      and if result.next_from is some(next) {
        result.items.size == limit and result.items[limit - 1].end < next
      }
  }

  scale = error.found(state.scale)
  band = error.found(scale.bands.find_where(each => each.name == name))

  wanted = Wanted { kind, scale, band, start: window.start, limit }
  var walk = Walk { intervals: [], cursor: window.start, noise_rows: limit }
  var search_rows: PartRows = limit
  while walk.cursor < window.end and walk.intervals.size <= limit {
    invariant walk.cursor <= window.end and walk.is_right(state, wanted)

    rest = Span { start: walk.cursor, end: window.end }
    (part, filter) = first_filter(state, wanted, rest, search_rows)
    walk.advance(state, wanted, part, filter)
    search_rows = grown(search_rows)
  }

  Intervals {
    items: walk.intervals.first_items(limit),
    next_from: walk.intervals.get(limit)?.start,
  }
}

// One band's time of one kind, from `start` on. `limit` intervals of it fit on the page.
data Wanted { kind: TimeKind, scale: Scale, band: Size, start: Moment, limit: PageSize }
  where band < scale.bands.size

// This many readings take about 50 MB to work on.
const max_part_rows = 1_000_000

// About how many rows to read for one part of the window.
type PartRows = Int where 1 <= it <= max_part_rows

// Parts grow, so that a page that covers years takes only a few.
fn grown(rows: PartRows) -> PartRows { min(2 * rows, max_part_rows) }

// The wanted intervals before the cursor, and the size of the next part of the noise.
data Walk { intervals: List<Span>, cursor: Moment, noise_rows: PartRows }

spec fn Walk.is_right(self, state: State, wanted: Wanted) -> Bool {
  wanted.start <= @cursor
    and are_apart(@intervals)
    and every span in @intervals { span.end <= @cursor }
    and if state.is_valid() {
      every moment: Moment {
        covers(@intervals, moment)
          == (wanted.start <= moment < @cursor
            and state.has_time(wanted.kind, wanted.scale, wanted.band, moment))
      }
    }
}

// Goes to the end of the span, or until the page is overfull.
fn Walk.advance(edit self, state: State, wanted: Wanted, span: Span, filter: Filter) {
  proved require @cursor == span.start, @is_right(state, wanted), filter.fits(state, wanted, span)
  claim @cursor <= span.end and @is_right(state, wanted)

  while @cursor < span.end and @intervals.size <= wanted.limit {
    invariant span.start <= @cursor <= span.end and @is_right(state, wanted)

    ahead = Span { start: @cursor, end: span.end }
    (end, passes) = filter.first_verdict(wanted.band, ahead)
    if not passes {
      @cursor = end
      continue
    }

    part = state.first_part_by_noise(ahead, @noise_rows)
    logbook = state.logbook(part).without(filter.ruled_out(wanted.band, part))
    logbook.add_intervals(edit @intervals, wanted.scale, wanted.band)
    @cursor = part.end
    @noise_rows = grown(@noise_rows)
  }
}

// Which of the time when a band could be heard is wanted.
type Filter = all | searched(Coverage) | unsearched(Coverage)

spec fn Filter.passes(self, band: Int, moment: Moment) -> Bool {
  match self {
    :all => true
    :searched(coverage) => coverage.has(band, moment)
    :unsearched(coverage) => not coverage.has(band, moment)
  }
}

// Whether the filter picks out just the wanted time, throughout the span.
spec fn Filter.fits(self, state: State, wanted: Wanted, span: Span) -> Bool {
  every moment: Moment {
    if span.has(moment) {
      state.has_time(wanted.kind, wanted.scale, wanted.band, moment)
        == (state.could_hear(wanted.scale, wanted.band, moment) and @passes(wanted.band, moment))
    }
  }
}

// The beginning of the window, and the filter for it. No search is read unless searches matter.
fn first_filter(state: State, wanted: Wanted, window: Span, rows: PartRows) -> (Span, Filter) {
  claim result.0.start == window.start and result.0.end <= window.end
  claim result.1.fits(state, wanted, result.0)

  if wanted.kind is :listening and not state.searched_only { return (window, :all) }
  part = state.first_part_by_searches(window, rows)
  coverage = state.coverage(wanted.scale, part)
  match wanted.kind {
    :listening => (part, :searched(coverage))
    :unsearched => (part, :unsearched(coverage))
  }
}

// Returns the end of a first stretch of the span, and whether all of that passes or none does.
fn Filter.first_verdict(self, band: Size, span: Span) -> (Moment, Bool) {
  claim span.start < result.0 <= span.end
  claim every moment: Moment {
    if span.start <= moment < result.0 { @passes(band, moment) == result.1 }
  }

  match self {
    :all => (span.end, true)
    :searched(coverage) | :unsearched(coverage) => {
      stretch = coverage.first_stretch(span)
      (stretch.end, stretch.is_searched(band) == (self is :searched(_)))
    }
  }
}

// The parts of the span that don't pass.
fn Filter.ruled_out(self, band: Size, span: Span) -> List<Span> {
  claim every moment: Moment {
    covers(result, moment) == (span.has(moment) and not @passes(band, moment))
  }

  var parts = List<Span>(), cursor = span.start
  while cursor < span.end {
    (end, passes) = @first_verdict(band, Span { start: cursor, end: span.end })
    if not passes { parts.push(Span { start: cursor, end }) }
    cursor = end
  }

  parts
}
