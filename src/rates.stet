// Works out what goes into each band's rate.
import ./bands { Amplitude, Scale }
import ./detections { Detection }
import ./groups { Grouping }
import ./listening { Logbook }
import ./spans { Reading }
import ./tallies { Tallies }

pub fn tally(logbook: Logbook, detections: [Detection], scale: Scale) -> Tallies {
  claim result.bands.size == scale.bands.size
  claim every band in 0..scale.bands.size {
    result.bands[band].listening_micros == quiet_micros(logbook.recorded(), scale, band)
  }

  claim every band in 0..scale.bands.size {
    result.bands[band].quakes == detections.count(quake => qualifies(quake, logbook, scale, band))
  }

  pieces = logbook.recorded()
  var total = Tallies(scale)
  for piece in pieces { total.add_time(scale, piece.level, piece.micros()) }

  for quake in detections {
    invariant total.bands.size == scale.bands.size

    if quake.retraction is not none { continue }
    noise = listening.level_at(pieces, quake.time)
    proof noise_decides_listening(logbook, scale, quake.time, noise)
    total.add_quake(scale, quake.strength, noise)
  }

  total
}

// The same as `tally`, but for each group. No time and no quake is lost or counted twice.
pub fn tally_groups(
  logbook: Logbook,
  detections: [Detection],
  scale: Scale,
  grouping: Grouping,
) -> List<Tallies> {
  claim result.size == grouping.size() and have_every_band(result, scale)
  claim every band in 0..scale.bands.size {
    total_micros(result, band) == quiet_micros(logbook.recorded(), scale, band)
  }

  claim every band in 0..scale.bands.size {
    total_quakes(result, band) == detections.count(quake => qualifies(quake, logbook, scale, band))
  }

  pieces = logbook.recorded()
  var groups = List.filled(grouping.size(), Tallies(scale))
  for done, piece in pieces {
    invariant groups.size == grouping.size() and have_every_band(groups, scale)
    invariant every band in 0..scale.bands.size {
      total_micros(groups, band) == quiet_micros(pieces[..done], scale, band)
        and total_quakes(groups, band) == 0
    }

    spread(edit groups, piece, scale, grouping)
  }

  for done, quake in detections {
    invariant groups.size == grouping.size() and have_every_band(groups, scale)
    invariant every band in 0..scale.bands.size {
      total_micros(groups, band) == quiet_micros(pieces, scale, band)
    }

    invariant every band in 0..scale.bands.size {
      total_quakes(groups, band)
        == detections[..done].count(each => qualifies(each, logbook, scale, band))
    }

    if quake.retraction is not none { continue }
    noise = listening.level_at(pieces, quake.time)
    proof noise_decides_listening(logbook, scale, quake.time, noise)
    groups[grouping.group_at(quake.time).index].add_quake(scale, quake.strength, noise)
  }

  groups
}

// Gives each group its part of a reading.
fn spread(edit groups: List<Tallies>, piece: Reading, scale: Scale, grouping: Grouping) {
  proved require groups.size == grouping.size() and have_every_band(groups, scale)
  claim groups.size == grouping.size() and have_every_band(groups, scale)
  claim adds_time(old groups, groups, scale, piece.level, piece.micros())

  var cursor = piece.start
  while cursor < piece.end {
    invariant adds_time(
      old groups,
      groups,
      scale,
      piece.level,
      cursor.micros() - piece.start.micros(),
    )

    group = grouping.group_at(cursor)
    micros = min(group.micros_left, piece.end.micros() - cursor.micros())
    groups[group.index].add_time(scale, piece.level, micros)
    cursor += 1us * micros
  }
}

spec fn adds_time(
  before: [Tallies],
  after: [Tallies],
  scale: Scale,
  noise: Amplitude,
  micros: Int,
) -> Bool {
  every band in 0..scale.bands.size {
    added = if scale.is_quiet_for(band, noise) { micros } else { 0 }
    total_micros(after, band) == total_micros(before, band) + added
      and total_quakes(after, band) == total_quakes(before, band)
  }
}

spec fn have_every_band(groups: [Tallies], scale: Scale) -> Bool {
  every group in groups { group.bands.size == scale.bands.size }
}

spec fn total_micros(groups: [Tallies], band: Int) -> Int {
  groups.sum(group => group.bands.get(band)?.listening_micros else 0)
}

spec fn total_quakes(groups: [Tallies], band: Int) -> Int {
  groups.sum(group => group.bands.get(band)?.quakes else 0)
}

spec fn quiet_micros(pieces: [Reading], scale: Scale, band: Int) -> Int {
  pieces.sum(piece => if scale.is_quiet_for(band, piece.level) {
    piece.end.micros() - piece.start.micros()
  } else {
    0
  })
}

spec fn qualifies(quake: Detection, logbook: Logbook, scale: Scale, band: Int) -> Bool {
  quake.retraction is none
    and scale.is_in_band(band, quake.strength)
    and logbook.was_listening(scale, band, quake.time)
}

proof fn noise_decides_listening(
  logbook: Logbook,
  scale: Scale,
  moment: Moment,
  noise: Amplitude?,
) {
  require every level: Amplitude {
    (noise == some(level)) == logbook.was_recording(moment, level)
  }

  claim every band in 0..scale.bands.size {
    logbook.was_listening(scale, band, moment)
      == (noise is some(level) and scale.is_quiet_for(band, level))
  }
}
