// All that decides when each band was listening, during one window.
import ./bands { Scale }
import ./coverage { Coverage, Stretch }
import ./logbooks { Logbook }
import ./spans { moments, moments_join }

// The logbook and the scale say when a band could be heard. The coverage and the lead's switch,
// `searched_only`, say which kind of time that is.
pub data Conditions { logbook: Logbook, scale: Scale, coverage: Coverage, searched_only: Bool }

// A band has two kinds of time. Each is a part of the time when it could be heard.
pub type TimeKind = listening | unsearched

pub spec fn Conditions.could_hear(self, band: Int, moment: Moment) -> Bool {
  @logbook.could_hear(@scale, band, moment)
}

// Whether a moment at which the band could be heard is of this kind.
pub spec fn Conditions.admits(self, kind: TimeKind, band: Int, moment: Moment) -> Bool {
  match kind {
    :listening => not @searched_only or @coverage.has(band, moment)
    :unsearched => not @coverage.has(band, moment)
  }
}

pub spec fn Conditions.was_listening(self, band: Int, moment: Moment) -> Bool {
  @could_hear(band, moment) and @admits(:listening, band, moment)
}

// How much of this time would be of this kind, if the band could be heard throughout.
pub spec fn Conditions.micros(self, kind: TimeKind, band: Int, start: Moment, end: Moment) -> Int {
  moments(start, end).count(moment => @admits(kind, band, moment))
}

// Whether the time in which a band could be heard is of this kind, during one stretch.
pub fn Conditions.allows(self, kind: TimeKind, band: Int, stretch: Stretch) -> Bool {
  match kind {
    :listening => not @searched_only or stretch.is_searched(band)
    :unsearched => not stretch.is_searched(band)
  }
}

// A stretch adds either all of its length to a band's time of one kind, or none of it.
pub proof fn adds_all_or_none(
  conditions: Conditions,
  kind: TimeKind,
  band: Int,
  start: Moment,
  stretch: Stretch,
) {
  require start <= stretch.start, conditions.coverage.is_even_in(stretch)
  claim conditions.micros(kind, band, start, stretch.end)
    == conditions.micros(kind, band, start, stretch.start)
      + if conditions.admits(kind, band, stretch.start) {
        stretch.end.micros() - stretch.start.micros()
      } else {
        0
      }

  moments_join(start, stretch.start, stretch.end)

  // Every moment of the stretch is judged as its first one is.
  prove every moment in moments(stretch.start, stretch.end) {
    conditions.admits(kind, band, moment) == conditions.admits(kind, band, stretch.start)
  }
}
