// Works out what goes into each band's rate.
part proofs/rates

import ./bands { Amplitude, Scale }
import ./coverage { Coverage, TimeKind }
import ./detections { Detection }
import ./groups { Grouping, Scope }
import ./listening { Logbook }
import ./spans { Reading, moments, moments_join }
import ./tallies { Tallies }

// What each band's tally has to be, said one microsecond and one detection at a time.
pub spec fn are_right(
  tallies: Tallies,
  logbook: Logbook,
  searched: Coverage,
  detections: [Detection],
  scale: Scale,
  scope: Scope,
) -> Bool {
  tallies.bands.size == scale.bands.size
    and has_right_time(tallies, logbook, searched, scale, scope)
    and has_right_quakes(tallies, logbook, searched, detections, scale, scope)
}

spec fn has_right_time(
  tallies: Tallies,
  logbook: Logbook,
  searched: Coverage,
  scale: Scale,
  scope: Scope,
) -> Bool {
  every band in 0..tallies.bands.size {
    every kind: TimeKind {
      tallies.bands[band].micros(kind)
        == micros_of(logbook, scale, Figure { searched, kind, band, scope })
    }
  }
}

spec fn has_right_quakes(
  tallies: Tallies,
  logbook: Logbook,
  searched: Coverage,
  detections: [Detection],
  scale: Scale,
  scope: Scope,
) -> Bool {
  every band in 0..tallies.bands.size {
    tallies.bands[band].quakes == heard_quakes(detections, logbook, searched, scale, band, scope)
      and tallies.bands[band].left_out
        == unheard_quakes(detections, logbook, searched, scale, band, scope)
  }
}

// One length of time in a report. It has the moments that would go into it if they were quiet.
pub spec data Figure { searched: Coverage, kind: TimeKind, band: Int, scope: Scope }

pub spec fn Figure.has(self, moment: Moment) -> Bool {
  @scope.has(moment) and @searched.admits(@kind, @band, moment)
}

pub spec fn micros_of(logbook: Logbook, scale: Scale, figure: Figure) -> Int {
  moments(logbook.window.start, logbook.window.end)
    .count(moment => figure.has(moment) and logbook.could_hear(scale, figure.band, moment))
}

pub spec fn heard_quakes(
  detections: [Detection],
  logbook: Logbook,
  searched: Coverage,
  scale: Scale,
  band: Int,
  scope: Scope,
) -> Int {
  detections.count(
    quake => scope.has(quake.time) and qualifies(quake, logbook, searched, scale, band)
  )
}

pub spec fn unheard_quakes(
  detections: [Detection],
  logbook: Logbook,
  searched: Coverage,
  scale: Scale,
  band: Int,
  scope: Scope,
) -> Int {
  detections.count(
    quake => scope.has(quake.time) and is_left_out(quake, logbook, searched, scale, band)
  )
}

pub spec fn is_left_out(
  quake: Detection,
  logbook: Logbook,
  searched: Coverage,
  scale: Scale,
  band: Int,
) -> Bool {
  quake.retraction is none
    and scale.is_in_band(band, quake.strength)
    and not was_listening(logbook, searched, scale, band, quake.time)
}

pub fn tally(
  logbook: Logbook,
  searched: Coverage,
  detections: [Detection],
  scale: Scale,
) -> Tallies {
  claim are_right(result, logbook, searched, detections, scale, :total)
  claim result.bands.size == scale.bands.size
  claim every band in 0..scale.bands.size {
    result.bands[band].listening_micros == quiet_micros(logbook.recorded(), searched, scale, band)
  }

  claim every band in 0..scale.bands.size {
    result.bands[band].quakes
      == detections.count(quake => qualifies(quake, logbook, searched, scale, band))
  }

  pieces = logbook.recorded()
  var total = Tallies(scale), place: Size = 0
  for piece in pieces { total.add_time(scale, searched, piece, edit place) }

  proof pieces_make_listening_time(total, pieces, logbook, searched, scale, :total)
  for done, quake in detections {
    invariant are_right(total, logbook, searched, detections[..done], scale, :total)

    if quake.retraction is not none { continue }
    noise = listening.level_at(pieces, quake.time)
    proof noise_decides_hearing(logbook, scale, quake.time, noise)
    total.add_quake(scale, searched, quake, noise)
  }

  total
}

// The same as `tally`, but for each group. No time and no quake is lost or counted twice.
pub fn tally_groups(
  logbook: Logbook,
  searched: Coverage,
  detections: [Detection],
  scale: Scale,
  grouping: Grouping,
) -> List<Tallies> {
  claim result.size == grouping.size() and have_every_band(result, scale)
  claim every group in 0..result.size {
    are_right(result[group], logbook, searched, detections, scale, :group(grouping, group))
  }

  claim every band in 0..scale.bands.size {
    total_micros(result, band) == quiet_micros(logbook.recorded(), searched, scale, band)
  }

  claim every band in 0..scale.bands.size {
    total_quakes(result, band)
      == detections.count(quake => qualifies(quake, logbook, searched, scale, band))
  }

  pieces = logbook.recorded()
  var groups = List.filled(grouping.size(), Tallies(scale)), place: Size = 0
  for done, piece in pieces {
    invariant groups.size == grouping.size() and have_every_band(groups, scale)
    invariant every band in 0..scale.bands.size {
      total_micros(groups, band) == quiet_micros(pieces[..done], searched, scale, band)
        and total_quakes(groups, band) == 0
    }

    invariant every group in 0..groups.size {
      has_time_of(groups[group], pieces[..done], searched, scale, :group(grouping, group))
    }

    spread(edit groups, piece, searched, scale, grouping, edit place)
  }

  prove every group in 0..groups.size {
    are_right(groups[group], logbook, searched, [], scale, :group(grouping, group))
  } by {
    pieces_make_listening_time(
      groups[group],
      pieces,
      logbook,
      searched,
      scale,
      :group(grouping, group),
    )
  }

  for done, quake in detections {
    invariant groups.size == grouping.size() and have_every_band(groups, scale)
    invariant every band in 0..scale.bands.size {
      total_micros(groups, band) == quiet_micros(pieces, searched, scale, band)
    }

    invariant every band in 0..scale.bands.size {
      total_quakes(groups, band)
        == detections[..done].count(each => qualifies(each, logbook, searched, scale, band))
    }

    invariant every group in 0..groups.size {
      are_right(
        groups[group],
        logbook,
        searched,
        detections[..done],
        scale,
        :group(grouping, group),
      )
    }

    if quake.retraction is not none { continue }
    noise = listening.level_at(pieces, quake.time)
    proof noise_decides_hearing(logbook, scale, quake.time, noise)
    own = grouping.group_at(quake.time).index
    spec before = groups
    groups[own].add_quake(scale, searched, quake, noise)
    prove every group in 0..groups.size {
      are_right(
        groups[group],
        logbook,
        searched,
        detections[..done + 1],
        scale,
        :group(grouping, group),
      )
    } by {
      cases group == own
    }
  }

  groups
}

// Gives each group its part of a reading.
fn spread(
  edit groups: List<Tallies>,
  piece: Reading,
  searched: Coverage,
  scale: Scale,
  grouping: Grouping,
  edit place: Size,
) {
  proved require groups.size == grouping.size() and have_every_band(groups, scale)
  claim groups.size == grouping.size() and have_every_band(groups, scale)
  claim adds_time(old groups, groups, searched, scale, piece, piece.end)
  claim every group in 0..groups.size {
    gains_time(
      (old groups)[group],
      groups[group],
      searched,
      scale,
      piece,
      piece.end,
      :group(grouping, group),
    )
  }

  var cursor = piece.start
  while cursor < piece.end {
    invariant adds_time(old groups, groups, searched, scale, piece, cursor)

    // Each group has been given just its own microseconds of the piece so far.
    invariant every index in 0..groups.size {
      gains_time(
        (old groups)[index],
        groups[index],
        searched,
        scale,
        piece,
        cursor,
        :group(grouping, index),
      )
    }

    group = grouping.group_at(cursor)
    end = cursor + 1us * min(group.micros_left, piece.end.micros() - cursor.micros())
    prove every index in 0..groups.size {
      every band: Int {
        every kind: TimeKind {
          figure = Figure { searched, kind, band, scope: :group(grouping, index) }
          micros_in(piece.start, end, figure)
            == micros_in(piece.start, cursor, figure)
              + if index == group.index { searched.micros(kind, band, cursor, end) } else { 0 }
        }
      }
    } by {
      figure = Figure { searched, kind, band, scope: :group(grouping, index) }
      even_stretch(piece.start, cursor, end, figure, index == group.index)
    }

    part = Reading { start: cursor, end, level: piece.level }
    spec before = groups
    groups[group.index].add_time(scale, searched, part, edit place)
    prove adds_time(before, groups, searched, scale, part, end)
    proof admitted_time_joins(searched, piece.start, cursor, end)
    cursor = end
  }
}

// Whether the groups together have gained the piece's listening time up to `end`, and no quakes.
spec fn adds_time(
  before: [Tallies],
  after: [Tallies],
  searched: Coverage,
  scale: Scale,
  piece: Reading,
  end: Moment,
) -> Bool {
  every band in 0..scale.bands.size {
    added = if scale.is_quiet_for(band, piece.level) {
      searched.micros(:listening, band, piece.start, end)
    } else {
      0
    }

    total_micros(after, band) == total_micros(before, band) + added
      and total_quakes(after, band) == total_quakes(before, band)
  }
}

spec fn have_every_band(groups: [Tallies], scale: Scale) -> Bool {
  every group in groups { group.bands.size == scale.bands.size }
}

spec fn total_micros(groups: [Tallies], band: Int) -> Int {
  groups.sum(group => group.bands.get(band)?.listening_micros else 0)
}

spec fn total_quakes(groups: [Tallies], band: Int) -> Int {
  groups.sum(group => group.bands.get(band)?.quakes else 0)
}

spec fn quiet_micros(pieces: [Reading], searched: Coverage, scale: Scale, band: Int) -> Int {
  pieces.sum(piece => if scale.is_quiet_for(band, piece.level) {
    searched.micros(:listening, band, piece.start, piece.end)
  } else {
    0
  })
}

pub spec fn qualifies(
  quake: Detection,
  logbook: Logbook,
  searched: Coverage,
  scale: Scale,
  band: Int,
) -> Bool {
  quake.retraction is none
    and scale.is_in_band(band, quake.strength)
    and was_listening(logbook, searched, scale, band, quake.time)
}

spec fn was_listening(
  logbook: Logbook,
  searched: Coverage,
  scale: Scale,
  band: Int,
  moment: Moment,
) -> Bool {
  logbook.could_hear(scale, band, moment) and searched.admits(:listening, band, moment)
}
