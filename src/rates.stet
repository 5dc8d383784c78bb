// Works out what goes into each band's rate.
part proofs/rates

import ./bands { Amplitude }
import ./conditions { Conditions, TimeKind }
import ./coverage { Bookmark }
import ./detections { Detection }
import ./groups { Grouping, Scope }
import ./logbooks
import ./spans { Reading, moments, moments_join }
import ./tallies { Tallies }

// What each band's tally has to be, said one microsecond and one detection at a time.
pub spec fn are_right(
  tallies: Tallies,
  conditions: Conditions,
  detections: [Detection],
  scope: Scope,
) -> Bool {
  tallies.bands.size == conditions.scale.bands.size
    and has_right_time(tallies, conditions, scope)
    and has_right_quakes(tallies, conditions, detections, scope)
}

spec fn has_right_time(tallies: Tallies, conditions: Conditions, scope: Scope) -> Bool {
  every band in 0..tallies.bands.size {
    every kind: TimeKind {
      tallies.bands[band].micros(kind) == Figure { conditions, kind, band, scope }.micros()
    }
  }
}

spec fn has_right_quakes(
  tallies: Tallies,
  conditions: Conditions,
  detections: [Detection],
  scope: Scope,
) -> Bool {
  every band in 0..tallies.bands.size {
    tallies.bands[band].quakes == qualifying_quakes(detections, conditions, band, scope)
      and tallies.bands[band].left_out == left_out_quakes(detections, conditions, band, scope)
  }
}

// One length of time in a report. It has the moments that would go into it if they were quiet.
pub spec data Figure { conditions: Conditions, kind: TimeKind, band: Int, scope: Scope }

pub spec fn Figure.has(self, moment: Moment) -> Bool {
  @scope.has(moment) and @conditions.admits(@kind, @band, moment)
}

pub spec fn Figure.micros(self) -> Int {
  window = @conditions.logbook.window
  moments(window.start, window.end)
    .count(moment => @has(moment) and @conditions.could_hear(@band, moment))
}

// A band's unretracted quake either qualifies for its rate, or is left out of it.
pub spec fn qualifies(quake: Detection, conditions: Conditions, band: Int) -> Bool {
  quake.retraction is none
    and conditions.scale.is_in_band(band, quake.strength)
    and conditions.was_listening(band, quake.time)
}

pub spec fn is_left_out(quake: Detection, conditions: Conditions, band: Int) -> Bool {
  quake.retraction is none
    and conditions.scale.is_in_band(band, quake.strength)
    and not conditions.was_listening(band, quake.time)
}

pub spec fn qualifying_quakes(
  detections: [Detection],
  conditions: Conditions,
  band: Int,
  scope: Scope,
) -> Int {
  detections.count(quake => scope.has(quake.time) and qualifies(quake, conditions, band))
}

pub spec fn left_out_quakes(
  detections: [Detection],
  conditions: Conditions,
  band: Int,
  scope: Scope,
) -> Int {
  detections.count(quake => scope.has(quake.time) and is_left_out(quake, conditions, band))
}

pub fn tally(conditions: Conditions, detections: [Detection]) -> Tallies {
  claim are_right(result, conditions, detections, :total)
  claim result.bands.size == conditions.scale.bands.size
  claim every band in 0..conditions.scale.bands.size {
    result.bands[band].listening_micros
      == quiet_micros(conditions.logbook.recorded(), conditions, band)
  }

  claim every band in 0..conditions.scale.bands.size {
    result.bands[band].quakes == detections.count(quake => qualifies(quake, conditions, band))
  }

  pieces = conditions.logbook.recorded()
  var total = Tallies(conditions.scale), bookmark: Bookmark = 0
  for done, piece in pieces {
    invariant total.bands.size == conditions.scale.bands.size
    invariant has_time_of(total, pieces[..done], conditions, :total)
    invariant every band in 0..conditions.scale.bands.size {
      total.bands[band].listening_micros == quiet_micros(pieces[..done], conditions, band)
    }

    total.add_time(conditions, piece, edit bookmark)
  }

  proof pieces_make_listening_time(total, pieces, conditions, :total)
  for done, quake in detections {
    invariant are_right(total, conditions, detections[..done], :total)
    invariant every band in 0..conditions.scale.bands.size {
      total.bands[band].listening_micros == quiet_micros(pieces, conditions, band)
    }

    if quake.retraction is not none { continue }
    noise = logbooks.level_at(pieces, quake.time)
    proof noise_decides_hearing(conditions, quake.time, noise)
    total.add_quake(conditions, quake, noise)
  }

  total
}

// The same as `tally`, but for each group. No time and no quake is lost or counted twice.
pub fn tally_groups(
  conditions: Conditions,
  detections: [Detection],
  grouping: Grouping,
) -> List<Tallies> {
  claim result.size == grouping.size() and have_every_band(result, conditions)
  claim every group in 0..result.size {
    are_right(result[group], conditions, detections, :group(grouping, group))
  }

  claim every band in 0..conditions.scale.bands.size {
    total_micros(result, band) == quiet_micros(conditions.logbook.recorded(), conditions, band)
  }

  claim every band in 0..conditions.scale.bands.size {
    total_quakes(result, band) == detections.count(quake => qualifies(quake, conditions, band))
  }

  pieces = conditions.logbook.recorded()
  var groups = List.filled(grouping.size(), Tallies(conditions.scale)), bookmark: Bookmark = 0
  for done, piece in pieces {
    invariant groups.size == grouping.size() and have_every_band(groups, conditions)
    invariant every band in 0..conditions.scale.bands.size {
      total_micros(groups, band) == quiet_micros(pieces[..done], conditions, band)
        and total_quakes(groups, band) == 0
    }

    invariant every group in 0..groups.size {
      has_time_of(groups[group], pieces[..done], conditions, :group(grouping, group))
    }

    spread(edit groups, piece, conditions, grouping, edit bookmark)
  }

  prove every group in 0..groups.size {
    are_right(groups[group], conditions, [], :group(grouping, group))
  } by {
    pieces_make_listening_time(groups[group], pieces, conditions, :group(grouping, group))
  }

  for done, quake in detections {
    invariant groups.size == grouping.size() and have_every_band(groups, conditions)
    invariant every band in 0..conditions.scale.bands.size {
      total_micros(groups, band) == quiet_micros(pieces, conditions, band)
    }

    invariant every band in 0..conditions.scale.bands.size {
      total_quakes(groups, band)
        == detections[..done].count(each => qualifies(each, conditions, band))
    }

    invariant every group in 0..groups.size {
      are_right(groups[group], conditions, detections[..done], :group(grouping, group))
    }

    if quake.retraction is not none { continue }
    noise = logbooks.level_at(pieces, quake.time)
    proof noise_decides_hearing(conditions, quake.time, noise)
    own = grouping.group_at(quake.time).index
    spec before = groups
    groups[own].add_quake(conditions, quake, noise)
    prove every group in 0..groups.size {
      are_right(groups[group], conditions, detections[..done + 1], :group(grouping, group))
    } by {
      cases group == own
      one_more_quake(detections, done, conditions, :group(grouping, group))
    }
  }

  groups
}

// Gives each group its part of a reading. The bookmark is only for speed, as in `add_time`.
fn spread(
  edit groups: List<Tallies>,
  piece: Reading,
  conditions: Conditions,
  grouping: Grouping,
  edit bookmark: Bookmark,
) {
  proved require groups.size == grouping.size() and have_every_band(groups, conditions)
  claim groups.size == grouping.size() and have_every_band(groups, conditions)
  claim adds_time(old groups, groups, conditions, piece, piece.end)
  claim every group in 0..groups.size {
    gains_time(
      (old groups)[group],
      groups[group],
      conditions,
      piece,
      piece.end,
      :group(grouping, group),
    )
  }

  var cursor = piece.start
  while cursor < piece.end {
    invariant adds_time(old groups, groups, conditions, piece, cursor)

    // Each group has been given just its own microseconds of the piece so far.
    invariant every index in 0..groups.size {
      gains_time(
        (old groups)[index],
        groups[index],
        conditions,
        piece,
        cursor,
        :group(grouping, index),
      )
    }

    group = grouping.group_at(cursor)
    end = cursor + 1us * min(group.micros_left, piece.end.micros() - cursor.micros())
    prove every index in 0..groups.size {
      every band: Int {
        every kind: TimeKind {
          figure = Figure { conditions, kind, band, scope: :group(grouping, index) }
          micros_in(piece.start, end, figure)
            == micros_in(piece.start, cursor, figure)
              + if index == group.index { conditions.micros(kind, band, cursor, end) } else { 0 }
        }
      }
    } by {
      figure = Figure { conditions, kind, band, scope: :group(grouping, index) }
      even_stretch(piece.start, cursor, end, figure, index == group.index)
    }

    part = Reading { start: cursor, end, level: piece.level }
    spec before = groups
    groups[group.index].add_time(conditions, part, edit bookmark)
    prove adds_time(before, groups, conditions, part, end)
    proof admitted_time_joins(conditions, piece.start, cursor, end)
    cursor = end
  }
}

// Whether the groups together have gained the piece's listening time up to `end`, and no quakes.
spec fn adds_time(
  before: [Tallies],
  after: [Tallies],
  conditions: Conditions,
  piece: Reading,
  end: Moment,
) -> Bool {
  every band in 0..conditions.scale.bands.size {
    added = if conditions.scale.is_quiet_for(band, piece.level) {
      conditions.micros(:listening, band, piece.start, end)
    } else {
      0
    }

    total_micros(after, band) == total_micros(before, band) + added
      and total_quakes(after, band) == total_quakes(before, band)
  }
}

spec fn have_every_band(groups: [Tallies], conditions: Conditions) -> Bool {
  every group in groups { group.bands.size == conditions.scale.bands.size }
}

spec fn total_micros(groups: [Tallies], band: Int) -> Int {
  groups.sum(group => group.bands.get(band)?.listening_micros else 0)
}

spec fn total_quakes(groups: [Tallies], band: Int) -> Int {
  groups.sum(group => group.bands.get(band)?.quakes else 0)
}

spec fn quiet_micros(pieces: [Reading], conditions: Conditions, band: Int) -> Int {
  pieces.sum(piece => if conditions.scale.is_quiet_for(band, piece.level) {
    conditions.micros(:listening, band, piece.start, piece.end)
  } else {
    0
  })
}
