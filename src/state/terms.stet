// The terms that claims use to speak of all the stored rows at once.
part of state

// What fetching a window's rows relies on: each is filed under its own time, and no two readings
// overlap.
pub spec fn State.is_valid(self) -> Bool { are_filed_apart(@readings) and are_filed(@outages) }

spec fn are_filed_apart(readings: store.Table<Moment, Reading>) -> Bool {
  every start: Moment {
    if readings.row(start) is some(reading) {
      reading.start == start and every later: Moment {
        if start < later < reading.end { readings.row(later) is none }
      }
    }
  }
}

spec fn are_filed(outages: store.Table<(Moment, Moment), Span>) -> Bool {
  every key: (Moment, Moment) {
    if outages.row(key) is some(outage) { key == (outage.start, outage.end) }
  }
}

pub proof fn new_state_is_valid() { claim State {}.is_valid() }

// Whether a stored reading gives the noise this level at this moment.
pub spec fn State.had_level(self, moment: Moment, level: Amplitude) -> Bool {
  any key: Moment {
    @readings.row(key) is some(reading)
      and reading.start <= moment < reading.end
      and reading.level == level
  }
}

// Whether a band was listening at this moment, going by all of the stored rows.
pub spec fn State.was_listening(self, scale: Scale, band: Int, moment: Moment) -> Bool {
  @could_hear(scale, band, moment) and (not @searched_only or @is_searched(scale, band, moment))
}

pub spec fn State.is_unsearched(self, scale: Scale, band: Int, moment: Moment) -> Bool {
  @could_hear(scale, band, moment) and not @is_searched(scale, band, moment)
}

pub spec fn State.has_time(self, kind: TimeKind, scale: Scale, band: Int, moment: Moment) -> Bool {
  match kind {
    :listening => @was_listening(scale, band, moment)
    :unsearched => @is_unsearched(scale, band, moment)
  }
}

pub spec fn State.could_hear(self, scale: Scale, band: Int, moment: Moment) -> Bool {
  @was_quiet(scale, band, moment) and not @was_down(moment)
}

pub spec fn State.is_searched(self, scale: Scale, band: Int, moment: Moment) -> Bool {
  any name: Name {
    @searches.row(name) is some(search) and search.vouches_for(scale, band, moment)
  }
}

spec fn State.was_quiet(self, scale: Scale, band: Int, moment: Moment) -> Bool {
  any key: Moment {
    @readings.row(key) is some(reading)
      and reading.start <= moment < reading.end
      and scale.is_quiet_for(band, reading.level)
  }
}

spec fn State.was_down(self, moment: Moment) -> Bool {
  any key: (Moment, Moment) {
    @outages.row(key) is some(outage) and outage.start <= moment < outage.end
  }
}

// Whether this is all or part of one stored reading, at its level.
pub spec fn State.has_reading_around(self, piece: Reading) -> Bool {
  any key: Moment {
    @readings.row(key) is some(whole)
      and whole.start <= piece.start
      and piece.end <= whole.end
      and whole.level == piece.level
  }
}

pub spec fn State.has_readings_only_in(self, span: Span) -> Bool {
  every key: Moment {
    if @readings.row(key) is some(reading) {
      span.start <= reading.start and reading.end <= span.end
    }
  }
}

// Every detection that has been accepted, whether or not it was retracted.
pub spec fn State.catalog(self) -> List<Detection> { @detections.entries().map(row => row.1) }
