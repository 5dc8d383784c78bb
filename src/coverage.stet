// Works out which bands have been searched for, and when, from searches that may overlap.
import ./bands { Scale }
import ./searches { Search }
import ./spans { Span }

// A time throughout which the same bands are searched for: `weakest_band` and all above it.
pub data Stretch { start: Moment, end: Moment, weakest_band: Size? } where start < end

pub fn Stretch.is_searched(self, band: Int) -> Bool {
  claim result == @has_band(band)

  @weakest_band is some(weakest) and weakest <= band
}

pub spec fn Stretch.has_band(self, band: Int) -> Bool {
  @weakest_band is some(weakest) and weakest <= band
}

// Time that's in no stretch isn't searched for any band.
pub data Coverage { stretches: List<Stretch> }
  where every i in 1..stretches.size { stretches[i - 1].end <= stretches[i].start }

pub spec fn Coverage.has(self, band: Int, moment: Moment) -> Bool {
  have_searched(@stretches, band, moment)
}

spec fn have_searched(stretches: [Stretch], band: Int, moment: Moment) -> Bool {
  any stretch in stretches {
    stretch.start <= moment < stretch.end and stretch.has_band(band)
  }
}

pub spec fn any_vouches(searches: [Search], scale: Scale, band: Int, moment: Moment) -> Bool {
  any search in searches { search.vouches_for(scale, band, moment) }
}

// The cost grows with the number of searches and of bands, however much the searches overlap.
pub fn Coverage.new(searches: [Search], scale: Scale, window: Span) -> Coverage {
  require every i in 1..searches.size { searches[i - 1].start <= searches[i].start }
  claim every band in 0..scale.bands.size {
    every moment: Moment {
      result.has(band, moment)
        == (window.has(moment) and any_vouches(searches, scale, band, moment))
    }
  }

  var stretches = List<Stretch>(), cursor = window.start, begun = 0

  // For each band, how far the searches that have begun reach past the cursor.
  var searched_until = List.filled(scale.bands.size, window.start)
  while cursor < window.end {
    invariant window.start <= cursor <= window.end and 0 <= begun <= searches.size

    // From the cursor on, only the ends of these searches matter, so a band needs just the latest.
    invariant every i in 0..begun { searches[i].start <= cursor }
    invariant every band in 0..scale.bands.size {
      every moment: Moment {
        if moment >= cursor {
          (moment < searched_until[band]) == any_vouches(searches[..begun], scale, band, moment)
        }
      }
    }

    invariant every band in 0..scale.bands.size {
      every moment: Moment {
        have_searched(stretches, band, moment)
          == (window.start <= moment < cursor and any_vouches(searches, scale, band, moment))
      }
    }

    var end = window.end
    if searches.get(begun) is some(search) {
      if search.start <= cursor {
        extend(edit searched_until, search, scale)
        begun += 1
        continue
      }

      end = min(end, search.start)
    }

    weakest_band = searched_until.find_where(until => until > cursor)
    if weakest_band is some(band) { end = min(end, searched_until[band]) }
    stretches.push(Stretch { start: cursor, end, weakest_band })
    cursor = end
  }

  Coverage { stretches }
}

fn extend(edit searched_until: List<Moment>, search: Search, scale: Scale) {
  require searched_until.size == scale.bands.size
  claim searched_until.size == scale.bands.size
  claim every band in 0..scale.bands.size {
    every moment: Moment {
      if moment >= search.start {
        (moment < searched_until[band])
          == (moment < (old searched_until)[band] or search.vouches_for(scale, band, moment))
      }
    }
  }

  if search.retraction is not none { return }
  for band in 0..searched_until.size {
    if search.min_strength <= scale.bands[band].min_strength {
      searched_until[band] = max(searched_until[band], search.end)
    }
  }
}

// Whether just the stretch's bands are searched for, at every moment of it.
pub spec fn Coverage.is_even_in(self, stretch: Stretch) -> Bool {
  every band: Int {
    every moment: Moment {
      if stretch.start <= moment < stretch.end { @has(band, moment) == stretch.has_band(band) }
    }
  }
}

// The beginning of the span, for as long as the same bands are searched for.
pub fn Coverage.first_stretch(self, span: Span) -> Stretch {
  claim result.start == span.start and result.end <= span.end
  claim @is_even_in(result)

  var bookmark: Bookmark = 0
  @next_stretch(span, edit bookmark)
}

// Which of a coverage's stretches was looked at last. It saves a binary search for most of a
// report's millions of readings, and can't change an answer.
pub type Bookmark = Size

// The same as `first_stretch`, but faster for spans that come in order.
pub fn Coverage.next_stretch(self, span: Span, edit bookmark: Bookmark) -> Stretch {
  claim result.start == span.start and result.end <= span.end
  claim @is_even_in(result)

  bookmark = @count_ended(span.start, guess: bookmark)
  unsearched = Stretch { start: span.start, end: span.end, weakest_band: none }
  next = @stretches.get(bookmark) else return unsearched
  if span.start < next.start {
    return Stretch { ..unsearched, end: min(span.end, next.start) }
  }

  Stretch { ..next, start: span.start, end: min(span.end, next.end) }
}

// How many stretches have ended by this moment. A wrong guess only costs time.
fn Coverage.count_ended(self, moment: Moment, guess: Size) -> Size {
  claim result <= @stretches.size
  claim every i, stretch in @stretches { (i < result) == (stretch.end <= moment) }

  is_right = guess <= @stretches.size
    and (guess == 0 or @stretches[guess - 1].end <= moment)
    and (guess == @stretches.size or moment < @stretches[guess].end)
  if is_right { guess } else { @stretches.partition_point(stretch => stretch.end <= moment) }
}
