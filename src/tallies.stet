// Adds up quakes and listening time for every band, and divides one by the other.
import ./bands { Amplitude, Scale }
import ./conditions { Conditions, TimeKind, adds_all_or_none }
import ./coverage { Bookmark }
import ./detections { Detection }
import ./spans { Reading, Span }

const micros_per_hour = 3_600_000_000

// `left_out` counts the band's quakes that came while it wasn't listening.
pub data Tally {
  quakes: Size = 0,
  left_out: Size = 0,
  listening_micros: Int = 0,
  unsearched_micros: Int = 0,
} where listening_micros >= 0

pub spec fn Tally.micros(self, kind: TimeKind) -> Int {
  match kind {
    :listening => @listening_micros
    :unsearched => @unsearched_micros
  }
}

// Whether this rate, kept up for the listening time, gives back the count, apart from rounding.
pub spec fn is_rate(per_hour: F64?, quakes: Int, listening_micros: Int) -> Bool {
  rate = per_hour else return listening_micros == 0
  hours = F64(listening_micros) / 3600.0 / 1e6
  listening_micros > 0 and (rate * hours - F64(quakes)).abs() <= 1e-14 * F64(quakes)
}

// Returns none if the rate is unknown.
pub fn Tally.quakes_per_hour(self) -> F64? {
  claim (result is none) == (@listening_micros == 0)
  claim is_rate(result, @quakes, @listening_micros)

  if @listening_micros == 0 { return none }
  F64(@quakes) * F64(micros_per_hour) / F64(@listening_micros)
}

// A tally for each band, from the weakest to the strongest.
pub type Tallies { pub readonly bands: List<Tally> }
  // A stronger band never has less listening time than a weaker one.
  claim every strong in 0..@bands.size {
    every weak in 0..strong {
      @bands[weak].listening_micros <= @bands[strong].listening_micros
    }
  }

pub fn Tallies.new(scale: Scale) -> Tallies {
  Tallies { bands: List.filled(scale.bands.size, Tally {}) }
}

// Adds the time of a recorded piece to each band that could be heard in it. Pieces come in order,
// so the caller keeps one bookmark for all of them, which saves searching the coverage for each.
pub fn Tallies.add_time(
  edit self,
  conditions: Conditions,
  piece: Reading,
  edit bookmark: Bookmark,
) {
  require @bands.size == conditions.scale.bands.size
  claim gains_piece(old @bands, @bands, conditions, piece, piece.end)

  drowned = conditions.scale.count_drowned(piece.level)
  var cursor = piece.start
  while cursor < piece.end {
    invariant gains_piece(old @bands, @bands, conditions, piece, cursor)

    stretch =
      conditions.coverage.next_stretch(Span { start: cursor, end: piece.end }, edit bookmark)
    micros = stretch.end.micros() - cursor.micros()
    prove every band in 0..@bands.size {
      every kind: TimeKind {
        conditions.micros(kind, band, piece.start, stretch.end)
          == conditions.micros(kind, band, piece.start, cursor)
            + if conditions.admits(kind, band, cursor) { micros } else { 0 }
      }
    } by {
      adds_all_or_none(conditions, kind, band, piece.start, stretch)
    }

    for band in drowned..@bands.size {
      if conditions.allows(:listening, band, stretch) { @bands[band].listening_micros += micros }
      if conditions.allows(:unsearched, band, stretch) { @bands[band].unsearched_micros += micros }
    }

    cursor = stretch.end
  }
}

// Whether each band has gained its own time from the piece, up to `end`, and nothing else.
pub spec fn gains_piece(
  before: [Tally],
  after: [Tally],
  conditions: Conditions,
  piece: Reading,
  end: Moment,
) -> Bool {
  after.size == before.size and every band in 0..after.size {
    after[band].quakes == before[band].quakes
      and after[band].left_out == before[band].left_out
      and every kind: TimeKind {
        after[band].micros(kind)
          == before[band].micros(kind)
            + if conditions.scale.is_quiet_for(band, piece.level) {
              conditions.micros(kind, band, piece.start, end)
            } else {
              0
            }
      }
  }
}

// `noise` is the level at the time of the quake, or none if nothing was being recorded.
pub fn Tallies.add_quake(edit self, conditions: Conditions, quake: Detection, noise: Amplitude?) {
  require @bands.size == conditions.scale.bands.size
  claim @bands.size == old @bands.size
  claim every band in 0..@bands.size {
    was = (old @bands)[band]
    is_its_band = conditions.scale.is_in_band(band, quake.strength)
    qualifies = is_its_band
      and noise is some(level)
      and conditions.scale.is_quiet_for(band, level)
      and conditions.admits(:listening, band, quake.time)
    @bands[band].quakes == was.quakes + if qualifies { 1 } else { 0 }
      and @bands[band].left_out == was.left_out + if is_its_band and not qualifies { 1 } else { 0 }
      and @bands[band].listening_micros == was.listening_micros
      and @bands[band].unsearched_micros == was.unsearched_micros
  }

  band = conditions.scale.band_of(quake.strength) else return
  stretch = conditions.coverage.first_stretch(Span { start: quake.time, end: quake.time + 1us })
  if noise is some(level)
      and conditions.scale.hears(band, level)
      and conditions.allows(:listening, band, stretch) {
    @bands[band].quakes += 1
  } else {
    @bands[band].left_out += 1
  }
}
