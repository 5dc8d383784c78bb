// The terms and lemmas that only the proofs in rates.stet use.
part of rates

proof fn noise_decides_hearing(logbook: Logbook, scale: Scale, moment: Moment, noise: Amplitude?) {
  require every level: Amplitude {
    (noise == some(level)) == logbook.was_recording(moment, level)
  }

  claim every band in 0..scale.bands.size {
    logbook.could_hear(scale, band, moment)
      == (noise is some(level) and scale.is_quiet_for(band, level))
  }
}

spec fn micros_in(start: Moment, end: Moment, figure: Figure) -> Int {
  moments(start, end).count(moment => figure.has(moment))
}

spec fn quiet_micros_in(pieces: [Reading], scale: Scale, figure: Figure) -> Int {
  pieces.sum(piece => if scale.is_quiet_for(figure.band, piece.level) {
    micros_in(piece.start, piece.end, figure)
  } else {
    0
  })
}

// Whether the tallies have the quiet time of these pieces, and no quakes yet.
spec fn has_time_of(
  tallies: Tallies,
  pieces: [Reading],
  searched: Coverage,
  scale: Scale,
  scope: Scope,
) -> Bool {
  tallies.bands.size == scale.bands.size and every band in 0..scale.bands.size {
    tally = tallies.bands[band]
    tally.quakes == 0 and tally.left_out == 0 and every kind: TimeKind {
      tally.micros(kind) == quiet_micros_in(pieces, scale, Figure { searched, kind, band, scope })
    }
  }
}

spec fn gains_time(
  before: Tallies,
  after: Tallies,
  searched: Coverage,
  scale: Scale,
  piece: Reading,
  end: Moment,
  scope: Scope,
) -> Bool {
  before.bands.size == scale.bands.size
    and after.bands.size == scale.bands.size
    and every band in 0..scale.bands.size {
      (was, now) = (before.bands[band], after.bands[band])
      now.quakes == was.quakes and now.left_out == was.left_out and every kind: TimeKind {
        added = micros_in(piece.start, end, Figure { searched, kind, band, scope })
        now.micros(kind)
          == was.micros(kind) + if scale.is_quiet_for(band, piece.level) { added } else { 0 }
      }
    }
}

// A stretch that's wholly inside a scope adds all that the searches admit of it, and one that's
// wholly outside adds nothing.
proof fn even_stretch(start: Moment, middle: Moment, end: Moment, figure: Figure, is_inside: Bool) {
  require start <= middle <= end
  require every moment: Moment {
    if middle <= moment < end { figure.scope.has(moment) == is_inside }
  }

  claim micros_in(start, end, figure)
    == micros_in(start, middle, figure)
      + if is_inside {
        figure.searched.micros(figure.kind, figure.band, middle, end)
      } else {
        0
      }

  moments_join(start, middle, end)
  prove micros_in(start, end, figure)
    == micros_in(start, middle, figure) + micros_in(middle, end, figure)
  prove every moment in moments(middle, end) { figure.scope.has(moment) == is_inside }
  if is_inside {
    count_same(
      moments(middle, end),
      moment => figure.has(moment),
      moment => figure.searched.admits(figure.kind, figure.band, moment),
    )
  }
}

proof fn admitted_time_joins(searched: Coverage, start: Moment, middle: Moment, end: Moment) {
  require start <= middle <= end
  claim every band: Int {
    searched.micros(:listening, band, start, end)
      == searched.micros(:listening, band, start, middle)
        + searched.micros(:listening, band, middle, end)
  }

  moments_join(start, middle, end)
}

// Adding up the quiet pieces gives the same as looking at each moment, since no two pieces overlap.
proof fn pieces_count_each_moment(
  pieces: [Reading],
  start: Moment,
  end: Moment,
  scale: Scale,
  figure: Figure,
) {
  require listening.are_in_order(pieces),
    every piece in pieces { start <= piece.start and piece.end <= end }
  claim quiet_micros_in(pieces, scale, figure) == quiet_moments(pieces, start, end, scale, figure)

  last = pieces.last() else return
  earlier = pieces[..pieces.size - 1]
  pieces_count_each_moment(earlier, start, last.start, scale, figure)
  moments_join(start, last.start, last.end)
  moments_join(start, last.end, end)
  prove quiet_moments(pieces, start, end, scale, figure)
    == quiet_moments(pieces, start, last.start, scale, figure)
      + quiet_moments(pieces, last.start, last.end, scale, figure)
      + quiet_moments(pieces, last.end, end, scale, figure)
  count_same(
    moments(start, last.start),
    moment => figure.has(moment) and listening.is_quiet_at(pieces, scale, figure.band, moment),
    moment => figure.has(moment) and listening.is_quiet_at(earlier, scale, figure.band, moment),
  )
  evenly_quiet(
    pieces,
    last.start,
    last.end,
    scale,
    figure,
    scale.is_quiet_for(figure.band, last.level),
  )
  evenly_quiet(pieces, last.end, end, scale, figure, false)
}

proof fn evenly_quiet(
  pieces: [Reading],
  start: Moment,
  end: Moment,
  scale: Scale,
  figure: Figure,
  is_quiet: Bool,
) {
  require every moment: Moment {
    if start <= moment < end {
      listening.is_quiet_at(pieces, scale, figure.band, moment) == is_quiet
    }
  }

  claim quiet_moments(pieces, start, end, scale, figure)
    == if is_quiet { micros_in(start, end, figure) } else { 0 }
}

spec fn quiet_moments(
  pieces: [Reading],
  start: Moment,
  end: Moment,
  scale: Scale,
  figure: Figure,
) -> Int {
  moments(start, end).count(
    moment => figure.has(moment) and listening.is_quiet_at(pieces, scale, figure.band, moment)
  )
}

proof fn pieces_make_listening_time(
  tallies: Tallies,
  pieces: [Reading],
  logbook: Logbook,
  searched: Coverage,
  scale: Scale,
  scope: Scope,
) {
  require has_time_of(tallies, pieces, searched, scale, scope), listening.are_in_order(pieces)
  require every moment: Moment {
    every level: Amplitude {
      listening.has_level(pieces, moment, level) == logbook.was_recording(moment, level)
    }
  }

  claim are_right(tallies, logbook, searched, [], scale, scope)

  window = logbook.window
  prove every piece in pieces { window.start <= piece.start and piece.end <= window.end } by {
    prove listening.has_level(pieces, piece.start, piece.level)
  }

  prove every figure: Figure {
    quiet_micros_in(pieces, scale, figure) == micros_of(logbook, scale, figure)
  } by {
    pieces_count_each_moment(pieces, window.start, window.end, scale, figure)
    prove every moment: Moment {
      listening.is_quiet_at(pieces, scale, figure.band, moment)
        == logbook.could_hear(scale, figure.band, moment)
    }
  }
}
