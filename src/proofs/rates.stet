// The terms and lemmas that only the proofs in rates.stet use.
part of rates

proof fn noise_decides_listening(
  logbook: Logbook,
  scale: Scale,
  moment: Moment,
  noise: Amplitude?,
) {
  require every level: Amplitude {
    (noise == some(level)) == logbook.was_recording(moment, level)
  }

  claim every band in 0..scale.bands.size {
    logbook.was_listening(scale, band, moment)
      == (noise is some(level) and scale.is_quiet_for(band, level))
  }
}

spec fn micros_in(start: Moment, end: Moment, scope: Scope) -> Int {
  moments(start, end).count(moment => scope.has(moment))
}

spec fn quiet_micros_in(pieces: [Reading], scale: Scale, band: Int, scope: Scope) -> Int {
  pieces.sum(piece => if scale.is_quiet_for(band, piece.level) {
    micros_in(piece.start, piece.end, scope)
  } else {
    0
  })
}

// Whether the tallies have the quiet time of these pieces, and no quakes yet.
spec fn has_time_of(tallies: Tallies, pieces: [Reading], scale: Scale, scope: Scope) -> Bool {
  tallies.bands.size == scale.bands.size and every band in 0..scale.bands.size {
    tally = tallies.bands[band]
    tally.listening_micros == quiet_micros_in(pieces, scale, band, scope)
      and tally.quakes == 0
      and tally.left_out == 0
  }
}

spec fn gains_time(
  before: Tallies,
  after: Tallies,
  scale: Scale,
  noise: Amplitude,
  micros: Int,
) -> Bool {
  before.bands.size == scale.bands.size
    and after.bands.size == scale.bands.size
    and every band in 0..scale.bands.size {
      (was, now) = (before.bands[band], after.bands[band])
      now.listening_micros
          == was.listening_micros + if scale.is_quiet_for(band, noise) { micros } else { 0 }
        and now.quakes == was.quakes
        and now.left_out == was.left_out
    }
}

proof fn moments_join(start: Moment, middle: Moment, end: Moment) {
  require start <= middle <= end
  claim moments(start, end) == moments(start, middle) + moments(middle, end)
}

// A stretch that's wholly inside a scope adds its length, and one that's wholly outside adds
// nothing.
proof fn even_stretch(start: Moment, middle: Moment, end: Moment, scope: Scope, is_inside: Bool) {
  require start <= middle <= end
  require every moment: Moment {
    if middle <= moment < end { scope.has(moment) == is_inside }
  }

  claim micros_in(start, end, scope)
    == micros_in(start, middle, scope) + if is_inside { end.micros() - middle.micros() } else { 0 }

  moments_join(start, middle, end)
}

// Adding up the quiet pieces gives the same as looking at each moment, since no two pieces overlap.
proof fn pieces_count_each_moment(
  pieces: [Reading],
  start: Moment,
  end: Moment,
  scale: Scale,
  band: Int,
  scope: Scope,
) {
  require listening.are_in_order(pieces),
    every piece in pieces { start <= piece.start and piece.end <= end }
  claim quiet_micros_in(pieces, scale, band, scope)
    == quiet_moments(pieces, start, end, scale, band, scope)

  last = pieces.last() else return
  earlier = pieces[..pieces.size - 1]
  pieces_count_each_moment(earlier, start, last.start, scale, band, scope)
  moments_join(start, last.start, last.end)
  moments_join(start, last.end, end)
  prove quiet_moments(pieces, start, end, scale, band, scope)
    == quiet_moments(pieces, start, last.start, scale, band, scope)
      + quiet_moments(pieces, last.start, last.end, scale, band, scope)
      + quiet_moments(pieces, last.end, end, scale, band, scope)
  last_piece_decides(pieces, scale, band)
  count_same(
    moments(start, last.start),
    moment => scope.has(moment) and listening.is_quiet_at(pieces, scale, band, moment),
    moment => scope.has(moment) and listening.is_quiet_at(earlier, scale, band, moment),
  )
  evenly_quiet(
    pieces,
    last.start,
    last.end,
    scale,
    band,
    scope,
    scale.is_quiet_for(band, last.level),
  )
  evenly_quiet(pieces, last.end, end, scale, band, scope, false)
}

proof fn last_piece_decides(pieces: [Reading], scale: Scale, band: Int) {
  require listening.are_in_order(pieces), pieces.size > 0
  claim every moment: Moment {
    last = pieces[pieces.size - 1]
    listening.is_quiet_at(pieces, scale, band, moment)
      == if moment < last.start {
        listening.is_quiet_at(pieces[..pieces.size - 1], scale, band, moment)
      } else {
        moment < last.end and scale.is_quiet_for(band, last.level)
      }
  }
}

proof fn evenly_quiet(
  pieces: [Reading],
  start: Moment,
  end: Moment,
  scale: Scale,
  band: Int,
  scope: Scope,
  is_quiet: Bool,
) {
  require every moment: Moment {
    if start <= moment < end {
      listening.is_quiet_at(pieces, scale, band, moment) == is_quiet
    }
  }

  claim quiet_moments(pieces, start, end, scale, band, scope)
    == if is_quiet { micros_in(start, end, scope) } else { 0 }

  prove every moment in moments(start, end) {
    listening.is_quiet_at(pieces, scale, band, moment) == is_quiet
  }
}

spec fn quiet_moments(
  pieces: [Reading],
  start: Moment,
  end: Moment,
  scale: Scale,
  band: Int,
  scope: Scope,
) -> Int {
  moments(start, end)
    .count(moment => scope.has(moment) and listening.is_quiet_at(pieces, scale, band, moment))
}

proof fn pieces_make_listening_time(
  tallies: Tallies,
  pieces: [Reading],
  logbook: Logbook,
  scale: Scale,
  scope: Scope,
) {
  require has_time_of(tallies, pieces, scale, scope), listening.are_in_order(pieces)
  require every moment: Moment {
    every level: Amplitude {
      listening.has_level(pieces, moment, level) == logbook.was_recording(moment, level)
    }
  }

  claim are_right(tallies, logbook, [], scale, scope)

  window = logbook.window
  prove every piece in pieces { window.start <= piece.start and piece.end <= window.end } by {
    prove listening.has_level(pieces, piece.start, piece.level)
  }

  prove every band in 0..scale.bands.size {
    quiet_micros_in(pieces, scale, band, scope) == listening_micros(logbook, scale, band, scope)
  } by {
    pieces_count_each_moment(pieces, window.start, window.end, scale, band, scope)
    prove every moment: Moment {
      listening.is_quiet_at(pieces, scale, band, moment)
        == logbook.was_listening(scale, band, moment)
    }
  }
}
