// Fetches the rows that matter to one window of time.
part of state

// The readings that overlap `span`, in order. They never overlap each other, so only the last one
// to start before the span can reach into it.
pub fn State.readings_during(self, span: Span) -> store.Iter<Moment, Reading> {
  claim result.plan.is_exact
    and not result.plan.is_reversed
    and not result.plan.is_limited
    and not result.has_started
  claim if are_filed_apart(@readings) {
    every key: Moment {
      result.plan.rows.get(key)
        == if @readings.row(key) is some(reading)
            and reading.start < span.end
            and span.start < reading.end {
              some(reading)
            } else {
              none
            }
    }
  }

  earlier = @readings.all().before(span.start).reversed().limit(1).to_list()
  first = if earlier is [(_, reading)] and reading.end > span.start {
    reading.start
  } else {
    span.start
  }

  @readings.all().from(first).before(span.end)
}

pub fn State.detections_during(
  self,
  span: Span,
) -> store.Iter<Name, Detection, store.InMemory, store.ByIndex<Moment>> {
  @detections.all_by(it => it.time).from(span.start).before(span.end)
}

// The searches that overlap `span`, and some that end before it, by start and then name.
pub fn State.searches_near(
  self,
  span: Span,
) -> store.Iter<Name, Search, store.InMemory, store.ByIndex<Moment>> {
  @searches.all_by(it => it.start).from(span.start - max_length).before(span.end)
}

// Each detection in the window, once. They go through a Map because a proof doesn't know that a
// walk by an index never repeats a row.
pub fn State.quakes_in(self, window: Span) -> List<Detection> {
  claim is_permutation(result, @catalog().filter(quake => window.has(quake.time)))

  by_name = @detections_during(window).to_map()
  proof map_has_the_window(self, window, by_name)
  by_name.values()
}

// The beginning of the window, cut short so that no more than about this many readings, or this
// many outages, start in it.
pub fn State.first_part_by_noise(self, window: Span, rows: Int) -> Span {
  require rows > 0
  claim result.start == window.start and result.end <= window.end

  readings = @readings.all().after(window.start).before(window.end).limit(rows).keys()
  outages = @outages.all().after(window.start).before(window.end).limit(rows).keys()
  reading_cut = readings.get(rows - 1) else window.end
  outage_cut = outages.get(rows - 1)?.0 else window.end
  Span { start: window.start, end: min(reading_cut, outage_cut) }
}

// The beginning of the window, cut short so that no more than about this many searches start in it.
pub fn State.first_part_by_searches(self, window: Span, rows: Int) -> Span {
  require rows > 0
  claim result.start == window.start and result.end <= window.end

  later = @searches.all_by(it => it.start).after(window.start).before(window.end)
  end = later.limit(rows).values().get(rows - 1)?.start else window.end
  Span { start: window.start, end }
}

// Whether the logbook has all that's needed to say when a band could be heard in its window.
pub spec fn State.agrees_with(self, logbook: Logbook, scale: Scale) -> Bool {
  every band: Int {
    every moment: Moment {
      logbook.could_hear(scale, band, moment)
        == (logbook.window.has(moment) and @could_hear(scale, band, moment))
    }
  }
}

pub fn State.logbook(self, window: Span) -> Logbook {
  claim result.window == window
  claim if @is_valid() {
    every scale: Scale { @agrees_with(result, scale) }
  }

  claim if @is_valid() {
    every span: Span {
      if @has_readings_only_in(span) { logbooks.are_within(result.readings, span) }
    }
  }

  readings = @readings_during(window).values()
  prove if @is_valid() {
    every key: Moment {
      if @readings.row(key) is some(reading)
          and reading.start < window.end
          and window.start < reading.end {
        readings.has(reading)
      }
    }
  }

  outages = @outages.all().before(window.end).values()
  prove if @is_valid() {
    every moment: Moment {
      if window.has(moment) { logbooks.covers(outages, moment) == @was_down(moment) }
    }
  }

  prove if @is_valid() {
    every scale: Scale {
      every band: Int {
        every moment: Moment {
          if window.has(moment) {
            logbooks.is_quiet_at(readings, scale, band, moment) == @was_quiet(scale, band, moment)
          }
        }
      }
    }
  }

  Logbook { window, readings, outages }
}

// Whether the coverage says just what the stored searches do about the window.
pub spec fn State.is_covered_by(self, coverage: Coverage, scale: Scale, window: Span) -> Bool {
  every band in 0..scale.bands.size {
    every moment: Moment {
      if window.has(moment) {
        coverage.has(band, moment) == @is_searched(scale, band, moment)
      }
    }
  }
}

pub fn State.coverage(self, scale: Scale, window: Span) -> Coverage {
  claim @is_covered_by(result, scale, window)

  near = @searches_near(window).values()
  prove every search in near {
    any name: Name { @searches.row(name) == search }
  }

  // No search is long enough to reach the window from further back.
  prove every name: Name {
    if @searches.row(name) is some(search)
        and search.start < window.end
        and window.start < search.end {
      near.has(search)
    }
  }

  prove every band in 0..scale.bands.size {
    every moment: Moment {
      if window.has(moment) {
        any_vouches(near, scale, band, moment) == @is_searched(scale, band, moment)
      }
    }
  }

  Coverage(near, scale, window)
}

pub fn State.conditions(self, scale: Scale, window: Span) -> Conditions {
  Conditions {
    logbook: @logbook(window),
    scale,
    coverage: @coverage(scale, window),
    searched_only: @searched_only,
  }
}
