// The terms and lemmas that only the proofs in reports.stet use.
part of reports

spec fn shows(sent: [BandRate], scale: Scale, counted: Tallies) -> Bool {
  sent.size == scale.bands.size
    and counted.bands.size == scale.bands.size
    and every band, rate in sent {
      tally = counted.bands[band]
      rate.band == scale.bands[band].name
        and rate.min_strength == scale.bands[band].min_strength
        and rate.listening_seconds.units == tally.listening_micros
        and rate.unsearched_seconds.units == tally.unsearched_micros
        and rate.quakes == tally.quakes
        and rate.left_out == tally.left_out
        and tallies.is_rate(rate.quakes_per_hour, rate.quakes, rate.listening_seconds.units)
    }
}

// Whether the conditions say just what the stored rows do about the subject's window.
spec fn Subject.is_under(self, conditions: Conditions) -> Bool {
  conditions.logbook.window == @window
    and identical(conditions.scale, @scale)
    and conditions.searched_only == @state.searched_only
    and @state.agrees_with(conditions.logbook, @scale)
    and @state.is_covered_by(conditions.coverage, @scale, @window)
}

spec fn Subject.figure(self, conditions: Conditions, kind: TimeKind, band: Int) -> rates.Figure {
  rates.Figure { conditions, kind, band, scope: @scope }
}

// Rates that are right for the rows that were fetched are right for all of the stored rows.
proof fn fetched_rows_are_enough(
  subject: Subject,
  conditions: Conditions,
  detections: [Detection],
  counted: Tallies,
  sent: [BandRate],
) {
  require if subject.state.is_valid() { subject.is_under(conditions) }
  require is_permutation(
    detections,
    subject.state.catalog().filter(quake => subject.window.has(quake.time)),
  )
  require rates.are_right(counted, conditions, detections, subject.scope),
    shows(sent, subject.scale, counted)
  claim if subject.state.is_valid() { subject.has_rates(sent) }

  if not subject.state.is_valid() { return }
  prove every band in 0..sent.size {
    every kind: TimeKind {
      subject.micros(kind, band) == subject.figure(conditions, kind, band).micros()
    }
  } by {
    same_time(subject, conditions, band)
  }

  prove every band in 0..sent.size {
    subject.quakes(band, true)
        == rates.qualifying_quakes(detections, conditions, band, subject.scope)
      and subject.quakes(band, false)
        == rates.left_out_quakes(detections, conditions, band, subject.scope)
  } by {
    same_quakes(subject, conditions, detections, band)
  }
}

proof fn same_time(subject: Subject, conditions: Conditions, band: Int) {
  require subject.is_under(conditions), 0 <= band < subject.scale.bands.size
  claim every kind: TimeKind {
    subject.micros(kind, band) == subject.figure(conditions, kind, band).micros()
  }
}

proof fn same_quakes(subject: Subject, conditions: Conditions, detections: [Detection], band: Int) {
  require subject.is_under(conditions), 0 <= band < subject.scale.bands.size
  require is_permutation(
    detections,
    subject.state.catalog().filter(quake => subject.window.has(quake.time)),
  )
  claim subject.quakes(band, true)
    == rates.qualifying_quakes(detections, conditions, band, subject.scope)
  claim subject.quakes(band, false)
    == rates.left_out_quakes(detections, conditions, band, subject.scope)

  in_window = subject.state.catalog().filter(quake => subject.window.has(quake.time))
  prove every heard: Bool {
    subject.quakes(band, heard) == detections.count(quake => subject.counts(quake, band, heard))
  } by {
    prove subject.quakes(band, heard)
      == in_window.count(quake => subject.counts(quake, band, heard))
  }

  count_same(
    detections,
    quake => subject.counts(quake, band, true),
    quake => subject.scope.has(quake.time) and rates.qualifies(quake, conditions, band),
  )
  count_same(
    detections,
    quake => subject.counts(quake, band, false),
    quake => subject.scope.has(quake.time) and rates.is_left_out(quake, conditions, band),
  )
}

proof fn every_quake_is_counted(subject: Subject, sent: [BandRate]) {
  require subject.scope is :total
  claim if subject.has_rates(sent) {
    weaker_quakes(subject.state, subject.window, subject.scale.bands[0].min_strength)
        + sent.sum(rate => rate.quakes + rate.left_out)
      == subject.state.catalog().count(quake => stands_in(subject.window, quake))
  }

  if subject.has_rates(sent) { weakest_bands_add_up(subject, sent, sent.size) }
}

// Each band takes up just the quakes between the one below it and the one above.
proof fn weakest_bands_add_up(subject: Subject, sent: [BandRate], count: Int) {
  require subject.scope is :total, subject.has_rates(sent), 0 <= count <= sent.size
  decreases count
  claim quakes_below(subject, 0) + sent[..count].sum(rate => rate.quakes + rate.left_out)
    == quakes_below(subject, count)

  if count == 0 { return }
  band = count - 1
  weakest_bands_add_up(subject, sent, band)
  prove quakes_below(subject, band) + subject.quakes(band, true) + subject.quakes(band, false)
    == quakes_below(subject, count)
}

// Past the last band, that's all of the window's quakes.
spec fn quakes_below(subject: Subject, band: Int) -> Int {
  subject.state.catalog().count(quake => {
    stands_in(subject.window, quake)
      and if subject.scale.bands.get(band) is some(above) { quake.strength < above.min_strength }
  })
}

proof fn pieces_fit(pieces: [spans.Reading], start: Moment, end: Moment) {
  require start <= end,
    logbooks.are_in_order(pieces),
    every piece in pieces { start <= piece.start and piece.end <= end }
  claim pieces.sum(piece => piece.micros()) <= end.micros() - start.micros()

  if pieces.last() is some(last) { pieces_fit(pieces[..pieces.size - 1], start, last.start) }
}

proof fn pieces_are_within(pieces: [spans.Reading], logbook: Logbook, span: Span) {
  require logbooks.are_within(logbook.readings, span)
  require every moment: Moment {
    every level: Amplitude {
      logbooks.has_level(pieces, moment, level) == logbook.was_recording(moment, level)
    }
  }

  claim logbooks.are_within(pieces, span)

  prove every piece in pieces { span.start <= piece.start and piece.end <= span.end }
}

spec fn splits_up(on: Subject, off: Subject, band: Int) -> Bool {
  on.micros(:listening, band) + on.micros(:unsearched, band) == off.micros(:listening, band)
    and on.micros(:unsearched, band) == off.micros(:unsearched, band)
}

proof fn switch_splits_time(on: Subject, off: Subject, band: Int) {
  require on.state.searched_only,
    identical(off, Subject { ..on, state: State { ..on.state, searched_only: false } })
  claim splits_up(on, off, band)

  prove every moment: Moment {
    on.state.could_hear(on.scale, band, moment) == off.state.could_hear(on.scale, band, moment)
      and on.state.is_searched(on.scale, band, moment)
        == off.state.is_searched(on.scale, band, moment)
  }
}
