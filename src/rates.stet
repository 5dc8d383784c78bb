// Works out what goes into each band's rate.
import ./bands { Amplitude, Scale }
import ./detections { Detection }
import ./listening { Logbook }
import ./spans { Reading }
import ./tallies { Tallies }

pub fn tally(logbook: Logbook, detections: [Detection], scale: Scale) -> Tallies {
  claim result.bands.size == scale.bands.size
  claim every band in 0..scale.bands.size {
    result.bands[band].listening_micros == quiet_micros(logbook.recorded(), scale, band)
  }

  claim every band in 0..scale.bands.size {
    result.bands[band].quakes == detections.count(quake => qualifies(quake, logbook, scale, band))
  }

  pieces = logbook.recorded()
  var total = Tallies(scale)
  for piece in pieces {
    total.add_time(scale, piece.level, piece.end.micros() - piece.start.micros())
  }

  for done, quake in detections {
    invariant total.bands.size == scale.bands.size
    invariant every band in 0..scale.bands.size {
      total.bands[band].quakes
        == detections[..done].count(each => qualifies(each, logbook, scale, band))
    }

    noise = listening.level_at(pieces, quake.time)
    proof noise_decides_listening(logbook, scale, quake.time, noise)
    total.add_quake(scale, quake.strength, noise)
  }

  total
}

spec fn quiet_micros(pieces: [Reading], scale: Scale, band: Int) -> Int {
  pieces.sum(piece => if scale.is_quiet_for(band, piece.level) {
    piece.end.micros() - piece.start.micros()
  } else {
    0
  })
}

spec fn qualifies(quake: Detection, logbook: Logbook, scale: Scale, band: Int) -> Bool {
  scale.is_in_band(band, quake.strength) and logbook.was_listening(scale, band, quake.time)
}

proof fn noise_decides_listening(
  logbook: Logbook,
  scale: Scale,
  moment: Moment,
  noise: Amplitude?,
) {
  require every level: Amplitude {
    (noise == some(level)) == logbook.was_recording(moment, level)
  }

  claim every band in 0..scale.bands.size {
    logbook.was_listening(scale, band, moment)
      == (noise is some(level) and scale.is_quiet_for(band, level))
  }
}
