// Works out what goes into each band's rate.
part proofs/rates

import ./bands { Amplitude, Scale }
import ./detections { Detection }
import ./groups { Grouping, Scope }
import ./listening { Logbook }
import ./spans { Reading, moments }
import ./tallies { Tallies }

// What each band's tally has to be, said one microsecond and one detection at a time.
pub spec fn are_right(
  tallies: Tallies,
  logbook: Logbook,
  detections: [Detection],
  scale: Scale,
  scope: Scope,
) -> Bool {
  tallies.bands.size == scale.bands.size
    and has_right_time(tallies, logbook, scale, scope)
    and has_right_quakes(tallies, logbook, detections, scale, scope)
}

spec fn has_right_time(tallies: Tallies, logbook: Logbook, scale: Scale, scope: Scope) -> Bool {
  every band in 0..tallies.bands.size {
    tallies.bands[band].listening_micros == listening_micros(logbook, scale, band, scope)
  }
}

spec fn has_right_quakes(
  tallies: Tallies,
  logbook: Logbook,
  detections: [Detection],
  scale: Scale,
  scope: Scope,
) -> Bool {
  every band in 0..tallies.bands.size {
    tallies.bands[band].quakes == heard_quakes(detections, logbook, scale, band, scope)
      and tallies.bands[band].left_out == unheard_quakes(detections, logbook, scale, band, scope)
  }
}

pub spec fn listening_micros(logbook: Logbook, scale: Scale, band: Int, scope: Scope) -> Int {
  moments(logbook.window.start, logbook.window.end)
    .count(moment => scope.has(moment) and logbook.was_listening(scale, band, moment))
}

pub spec fn heard_quakes(
  detections: [Detection],
  logbook: Logbook,
  scale: Scale,
  band: Int,
  scope: Scope,
) -> Int {
  detections.count(quake => scope.has(quake.time) and qualifies(quake, logbook, scale, band))
}

pub spec fn unheard_quakes(
  detections: [Detection],
  logbook: Logbook,
  scale: Scale,
  band: Int,
  scope: Scope,
) -> Int {
  detections.count(quake => scope.has(quake.time) and is_left_out(quake, logbook, scale, band))
}

pub spec fn is_left_out(quake: Detection, logbook: Logbook, scale: Scale, band: Int) -> Bool {
  quake.retraction is none
    and scale.is_in_band(band, quake.strength)
    and not logbook.was_listening(scale, band, quake.time)
}

pub fn tally(logbook: Logbook, detections: [Detection], scale: Scale) -> Tallies {
  claim are_right(result, logbook, detections, scale, :total)
  claim result.bands.size == scale.bands.size
  claim every band in 0..scale.bands.size {
    result.bands[band].listening_micros == quiet_micros(logbook.recorded(), scale, band)
  }

  claim every band in 0..scale.bands.size {
    result.bands[band].quakes == detections.count(quake => qualifies(quake, logbook, scale, band))
  }

  pieces = logbook.recorded()
  var total = Tallies(scale)
  for piece in pieces { total.add_time(scale, piece.level, piece.micros()) }

  proof pieces_make_listening_time(total, pieces, logbook, scale, :total)
  for done, quake in detections {
    invariant are_right(total, logbook, detections[..done], scale, :total)

    if quake.retraction is not none { continue }
    noise = listening.level_at(pieces, quake.time)
    proof noise_decides_listening(logbook, scale, quake.time, noise)
    total.add_quake(scale, quake.strength, noise)
  }

  total
}

// The same as `tally`, but for each group. No time and no quake is lost or counted twice.
pub fn tally_groups(
  logbook: Logbook,
  detections: [Detection],
  scale: Scale,
  grouping: Grouping,
) -> List<Tallies> {
  claim result.size == grouping.size() and have_every_band(result, scale)
  claim every group in 0..result.size {
    are_right(result[group], logbook, detections, scale, :group(grouping, group))
  }

  claim every band in 0..scale.bands.size {
    total_micros(result, band) == quiet_micros(logbook.recorded(), scale, band)
  }

  claim every band in 0..scale.bands.size {
    total_quakes(result, band) == detections.count(quake => qualifies(quake, logbook, scale, band))
  }

  pieces = logbook.recorded()
  var groups = List.filled(grouping.size(), Tallies(scale))
  for done, piece in pieces {
    invariant groups.size == grouping.size() and have_every_band(groups, scale)
    invariant every band in 0..scale.bands.size {
      total_micros(groups, band) == quiet_micros(pieces[..done], scale, band)
        and total_quakes(groups, band) == 0
    }

    invariant every group in 0..groups.size {
      has_time_of(groups[group], pieces[..done], scale, :group(grouping, group))
    }

    spread(edit groups, piece, scale, grouping)
  }

  prove every group in 0..groups.size {
    are_right(groups[group], logbook, [], scale, :group(grouping, group))
  } by {
    pieces_make_listening_time(groups[group], pieces, logbook, scale, :group(grouping, group))
  }

  for done, quake in detections {
    invariant groups.size == grouping.size() and have_every_band(groups, scale)
    invariant every band in 0..scale.bands.size {
      total_micros(groups, band) == quiet_micros(pieces, scale, band)
    }

    invariant every band in 0..scale.bands.size {
      total_quakes(groups, band)
        == detections[..done].count(each => qualifies(each, logbook, scale, band))
    }

    invariant every group in 0..groups.size {
      are_right(groups[group], logbook, detections[..done], scale, :group(grouping, group))
    }

    if quake.retraction is not none { continue }
    noise = listening.level_at(pieces, quake.time)
    proof noise_decides_listening(logbook, scale, quake.time, noise)
    groups[grouping.group_at(quake.time).index].add_quake(scale, quake.strength, noise)
  }

  groups
}

// Gives each group its part of a reading.
fn spread(edit groups: List<Tallies>, piece: Reading, scale: Scale, grouping: Grouping) {
  proved require groups.size == grouping.size() and have_every_band(groups, scale)
  claim groups.size == grouping.size() and have_every_band(groups, scale)
  claim adds_time(old groups, groups, scale, piece.level, piece.micros())
  claim every group in 0..groups.size {
    gains_time(
      (old groups)[group],
      groups[group],
      scale,
      piece.level,
      micros_in(piece.start, piece.end, :group(grouping, group)),
    )
  }

  var cursor = piece.start
  while cursor < piece.end {
    invariant adds_time(
      old groups,
      groups,
      scale,
      piece.level,
      cursor.micros() - piece.start.micros(),
    )

    // Each group has been given just its own microseconds of the piece so far.
    invariant every index in 0..groups.size {
      gains_time(
        (old groups)[index],
        groups[index],
        scale,
        piece.level,
        micros_in(piece.start, cursor, :group(grouping, index)),
      )
    }

    group = grouping.group_at(cursor)
    micros = min(group.micros_left, piece.end.micros() - cursor.micros())
    prove every index in 0..groups.size {
      micros_in(piece.start, cursor + 1us * micros, :group(grouping, index))
        == micros_in(piece.start, cursor, :group(grouping, index))
          + if index == group.index { micros } else { 0 }
    } by {
      even_stretch(
        piece.start,
        cursor,
        cursor + 1us * micros,
        :group(grouping, index),
        index == group.index,
      )
    }

    groups[group.index].add_time(scale, piece.level, micros)
    cursor += 1us * micros
  }
}

spec fn adds_time(
  before: [Tallies],
  after: [Tallies],
  scale: Scale,
  noise: Amplitude,
  micros: Int,
) -> Bool {
  every band in 0..scale.bands.size {
    added = if scale.is_quiet_for(band, noise) { micros } else { 0 }
    total_micros(after, band) == total_micros(before, band) + added
      and total_quakes(after, band) == total_quakes(before, band)
  }
}

spec fn have_every_band(groups: [Tallies], scale: Scale) -> Bool {
  every group in groups { group.bands.size == scale.bands.size }
}

spec fn total_micros(groups: [Tallies], band: Int) -> Int {
  groups.sum(group => group.bands.get(band)?.listening_micros else 0)
}

spec fn total_quakes(groups: [Tallies], band: Int) -> Int {
  groups.sum(group => group.bands.get(band)?.quakes else 0)
}

spec fn quiet_micros(pieces: [Reading], scale: Scale, band: Int) -> Int {
  pieces.sum(piece => if scale.is_quiet_for(band, piece.level) {
    piece.end.micros() - piece.start.micros()
  } else {
    0
  })
}

pub spec fn qualifies(quake: Detection, logbook: Logbook, scale: Scale, band: Int) -> Bool {
  quake.retraction is none
    and scale.is_in_band(band, quake.strength)
    and logbook.was_listening(scale, band, quake.time)
}
