// Finds when a band could be heard, from the noise and the outages. Whether that's listening time
// also depends on the searches, which conditions.stet brings in.
import ./bands { Amplitude, Scale }
import ./spans { Reading, Span }

// What the pipeline posted for a window. Either list may reach outside it.
pub data Logbook { window: Span, readings: List<Reading>, outages: List<Span> }
  where every i in 1..readings.size { readings[i - 1].end <= readings[i].start },
    every i in 1..outages.size { outages[i - 1].start <= outages[i].start }

// Whether the lander was recording at this moment, through noise of this level.
pub spec fn Logbook.was_recording(self, moment: Moment, level: Amplitude) -> Bool {
  @window.has(moment) and has_level(@readings, moment, level) and not covers(@outages, moment)
}

pub spec fn covers(spans: [Span], moment: Moment) -> Bool {
  any span in spans { span.start <= moment < span.end }
}

pub spec fn has_level(readings: [Reading], moment: Moment, level: Amplitude) -> Bool {
  any reading in readings {
    reading.start <= moment < reading.end and reading.level == level
  }
}

pub spec fn are_in_order(readings: [Reading]) -> Bool {
  every j in 0..readings.size {
    every i in 0..j { readings[i].end <= readings[j].start }
  }
}

pub spec fn are_within(readings: [Reading], span: Span) -> Bool {
  every reading in readings { span.start <= reading.start and reading.end <= span.end }
}

// The readings, cut down to the parts that are inside the window and outside every outage.
pub fn Logbook.recorded(self) -> List<Reading> {
  claim are_in_order(result)
  claim every piece in result { @window.start <= piece.start and piece.end <= @window.end }
  claim every moment: Moment {
    every level: Amplitude {
      has_level(result, moment, level) == @was_recording(moment, level)
    }
  }

  var pieces = List<Reading>()
  var index = 0, next_outage = 0
  var cursor = @window.start  // All the time before this has been dealt with.
  while index < @readings.size {
    invariant 0 <= next_outage <= @outages.size and cursor >= @window.start
    invariant are_in_order(pieces)  // This is why no moment is counted twice.
    invariant every piece in pieces { piece.end <= cursor }
    invariant every i in 0..next_outage { @outages[i].end <= cursor }
    invariant every i in 0..index {
      min(@readings[i].end, @window.end) <= max(@readings[i].start, cursor)
    }

    invariant every moment: Moment {
      every level: Amplitude {
        has_level(pieces, moment, level) == (moment < cursor and @was_recording(moment, level))
      }
    }

    reading = @readings[index]
    start = max(reading.start, cursor)
    var end = min(reading.end, @window.end)
    if start >= end {
      index += 1
      continue
    }

    if @outages.get(next_outage) is some(outage) {
      if outage.start <= start {
        cursor = max(cursor, outage.end)
        next_outage += 1
        continue
      }

      end = min(end, outage.start)
    }

    pieces.push(Reading { start, end, level: reading.level })
    cursor = end
  }

  pieces
}

// Whether a quake at the bottom of this band would have been heard at this moment.
pub spec fn Logbook.could_hear(self, scale: Scale, band: Int, moment: Moment) -> Bool {
  @window.has(moment)
    and not covers(@outages, moment)
    and is_quiet_at(@readings, scale, band, moment)
}

pub spec fn is_quiet_at(readings: [Reading], scale: Scale, band: Int, moment: Moment) -> Bool {
  any reading in readings {
    reading.start <= moment < reading.end and scale.is_quiet_for(band, reading.level)
  }
}

// The same logbook, as if these spans had been outages too.
pub fn Logbook.without(take self, spans: [Span]) -> Logbook {
  claim result.window == old @window and result.readings == old @readings
  claim every moment: Moment {
    covers(result.outages, moment) == (covers(old @outages, moment) or covers(spans, moment))
  }

  outages = (@outages + spans).sorted_by(span => span.start)

  // allow(slow-guard): checking the order costs less than the sort did.
  Logbook { window: @window, readings: take @readings, outages }
}

// Whether the spans are in order, with a gap after each.
pub spec fn are_apart(spans: [Span]) -> Bool {
  every j in 0..spans.size {
    every i in 0..j { spans[i].end < spans[j].start }
  }
}

// Adds the longest stretches in which a band could be heard to those from before the window.
pub fn Logbook.add_intervals(self, edit intervals: List<Span>, scale: Scale, band: Size) {
  require band < scale.bands.size
  proved require are_apart(intervals), every span in intervals { span.end <= @window.start }
  claim every moment: Moment {
    covers(intervals, moment) == (covers(old intervals, moment) or @could_hear(scale, band, moment))
  }

  claim are_apart(intervals) and every span in intervals { span.end <= @window.end }

  pieces = @recorded()
  for done, piece in pieces {
    invariant every span in intervals {
      span.end <= if done == 0 { @window.start } else { pieces[done - 1].end }
    }

    invariant every moment: Moment {
      covers(intervals, moment)
        == (covers(old intervals, moment) or is_quiet_at(pieces[..done], scale, band, moment))
    }

    if not scale.hears(band, piece.level) { continue }
    if intervals.last() is some(last) and last.end == piece.start {
      intervals[intervals.size - 1] = Span { start: last.start, end: piece.end }
    } else {
      intervals.push(piece.span())
    }
  }
}

// Returns none if no reading covers the moment.
pub fn level_at(readings: [Reading], moment: Moment) -> Amplitude? {
  proved require are_in_order(readings)
  claim every level: Amplitude {
    (result == some(level)) == has_level(readings, moment, level)
  }

  reading = try readings.get(readings.partition_point(each => each.end <= moment))
  if reading.start <= moment { reading.level } else { none }
}
