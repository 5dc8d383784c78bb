// The terms and lemmas that only the proofs in rates.stet use.
part of rates

proof fn noise_decides_hearing(conditions: Conditions, moment: Moment, noise: Amplitude?) {
  require every level: Amplitude {
    (noise == some(level)) == conditions.logbook.was_recording(moment, level)
  }

  claim every band in 0..conditions.scale.bands.size {
    conditions.could_hear(band, moment)
      == (noise is some(level) and conditions.scale.is_quiet_for(band, level))
  }
}

proof fn one_more_quake(detections: [Detection], done: Int, conditions: Conditions, scope: Scope) {
  require 0 <= done < detections.size
  claim every band: Int {
    (earlier, quake) = (detections[..done], detections[done])
    qualifying_quakes(detections[..done + 1], conditions, band, scope)
        == qualifying_quakes(earlier, conditions, band, scope)
          + Int(scope.has(quake.time) and qualifies(quake, conditions, band))
      and left_out_quakes(detections[..done + 1], conditions, band, scope)
        == left_out_quakes(earlier, conditions, band, scope)
          + Int(scope.has(quake.time) and is_left_out(quake, conditions, band))
  }
}

spec fn Figure.is_quiet_for(self, level: Amplitude) -> Bool {
  @conditions.scale.is_quiet_for(@band, level)
}

spec fn Figure.is_quiet_at(self, pieces: [Reading], moment: Moment) -> Bool {
  logbooks.is_quiet_at(pieces, @conditions.scale, @band, moment)
}

spec fn micros_in(start: Moment, end: Moment, figure: Figure) -> Int {
  moments(start, end).count(moment => figure.has(moment))
}

spec fn quiet_micros_in(pieces: [Reading], figure: Figure) -> Int {
  pieces.sum(piece => if figure.is_quiet_for(piece.level) {
    micros_in(piece.start, piece.end, figure)
  } else {
    0
  })
}

// Whether the tallies have the quiet time of these pieces, and no quakes yet.
spec fn has_time_of(
  tallies: Tallies,
  pieces: [Reading],
  conditions: Conditions,
  scope: Scope,
) -> Bool {
  tallies.bands.size == conditions.scale.bands.size
    and every band in 0..conditions.scale.bands.size {
      tally = tallies.bands[band]
      tally.quakes == 0 and tally.left_out == 0 and every kind: TimeKind {
        tally.micros(kind) == quiet_micros_in(pieces, Figure { conditions, kind, band, scope })
      }
    }
}

spec fn gains_time(
  before: Tallies,
  after: Tallies,
  conditions: Conditions,
  piece: Reading,
  end: Moment,
  scope: Scope,
) -> Bool {
  before.bands.size == conditions.scale.bands.size
    and after.bands.size == conditions.scale.bands.size
    and every band in 0..conditions.scale.bands.size {
      (was, now) = (before.bands[band], after.bands[band])
      now.quakes == was.quakes and now.left_out == was.left_out and every kind: TimeKind {
        added = micros_in(piece.start, end, Figure { conditions, kind, band, scope })
        now.micros(kind)
          == was.micros(kind)
            + if conditions.scale.is_quiet_for(band, piece.level) { added } else { 0 }
      }
    }
}

// A stretch that's wholly inside a scope adds all that the searches admit of it, and one that's
// wholly outside adds nothing.
proof fn even_stretch(start: Moment, middle: Moment, end: Moment, figure: Figure, is_inside: Bool) {
  require start <= middle <= end
  require every moment: Moment {
    if middle <= moment < end { figure.scope.has(moment) == is_inside }
  }

  claim micros_in(start, end, figure)
    == micros_in(start, middle, figure)
      + if is_inside {
        figure.conditions.micros(figure.kind, figure.band, middle, end)
      } else {
        0
      }

  moments_join(start, middle, end)
  prove micros_in(start, end, figure)
    == micros_in(start, middle, figure) + micros_in(middle, end, figure)
  prove every moment in moments(middle, end) { figure.scope.has(moment) == is_inside }
  if is_inside {
    count_same(
      moments(middle, end),
      moment => figure.has(moment),
      moment => figure.conditions.admits(figure.kind, figure.band, moment),
    )
  }
}

proof fn admitted_time_joins(conditions: Conditions, start: Moment, middle: Moment, end: Moment) {
  require start <= middle <= end
  claim every band: Int {
    conditions.micros(:listening, band, start, end)
      == conditions.micros(:listening, band, start, middle)
        + conditions.micros(:listening, band, middle, end)
  }

  moments_join(start, middle, end)
}

// Adding up the quiet pieces gives the same as looking at each moment, since no two pieces overlap.
proof fn pieces_count_each_moment(pieces: [Reading], start: Moment, end: Moment, figure: Figure) {
  require logbooks.are_in_order(pieces),
    every piece in pieces { start <= piece.start and piece.end <= end }
  claim quiet_micros_in(pieces, figure) == quiet_moments(pieces, start, end, figure)

  last = pieces.last() else return
  earlier = pieces[..pieces.size - 1]
  pieces_count_each_moment(earlier, start, last.start, figure)
  moments_join(start, last.start, last.end)
  moments_join(start, last.end, end)
  prove quiet_moments(pieces, start, end, figure)
    == quiet_moments(pieces, start, last.start, figure)
      + quiet_moments(pieces, last.start, last.end, figure)
      + quiet_moments(pieces, last.end, end, figure)
  count_same(
    moments(start, last.start),
    moment => figure.has(moment) and figure.is_quiet_at(pieces, moment),
    moment => figure.has(moment) and figure.is_quiet_at(earlier, moment),
  )
  evenly_quiet(pieces, last.start, last.end, figure, figure.is_quiet_for(last.level))
  evenly_quiet(pieces, last.end, end, figure, false)
}

proof fn evenly_quiet(
  pieces: [Reading],
  start: Moment,
  end: Moment,
  figure: Figure,
  is_quiet: Bool,
) {
  require every moment: Moment {
    if start <= moment < end { figure.is_quiet_at(pieces, moment) == is_quiet }
  }

  claim quiet_moments(pieces, start, end, figure)
    == if is_quiet { micros_in(start, end, figure) } else { 0 }
}

spec fn quiet_moments(pieces: [Reading], start: Moment, end: Moment, figure: Figure) -> Int {
  moments(start, end).count(moment => figure.has(moment) and figure.is_quiet_at(pieces, moment))
}

proof fn pieces_make_listening_time(
  tallies: Tallies,
  pieces: [Reading],
  conditions: Conditions,
  scope: Scope,
) {
  require has_time_of(tallies, pieces, conditions, scope), logbooks.are_in_order(pieces)
  require every moment: Moment {
    every level: Amplitude {
      logbooks.has_level(pieces, moment, level) == conditions.logbook.was_recording(moment, level)
    }
  }

  claim are_right(tallies, conditions, [], scope)

  window = conditions.logbook.window
  prove every piece in pieces { window.start <= piece.start and piece.end <= window.end } by {
    prove logbooks.has_level(pieces, piece.start, piece.level)
  }

  prove every band: Int {
    every kind: TimeKind {
      figure = Figure { conditions, kind, band, scope }
      quiet_micros_in(pieces, figure) == figure.micros()
    }
  } by {
    figure = Figure { conditions, kind, band, scope }
    pieces_count_each_moment(pieces, window.start, window.end, figure)
    prove every moment: Moment {
      figure.is_quiet_at(pieces, moment) == conditions.could_hear(band, moment)
    }
  }
}
