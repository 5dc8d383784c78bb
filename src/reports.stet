// The report that a guest is sent, and what its figures have to be in terms of the stored rows.
part proofs/reports

import error
import json { Json }
import ./bands { Amplitude, Scale }
import ./calendar { Calendar }
import ./conditions { Conditions, TimeKind }
import ./detections { Detection }
import ./groups { Grouping, Scope, Split }
import ./logbooks { Logbook }
import ./names { Name }
import ./rates
import ./spans { Span, moments }
import ./state { State }
import ./tallies { Tallies }

pub type Seconds = Decimal(6)

pub data BandRate {
  band: Text,
  min_strength: Amplitude,
  listening_seconds: Seconds,
  unsearched_seconds: Seconds,
  quakes: Int,
  left_out: Int,
  quakes_per_hour: F64?,
}

pub BandRate is Json { writes_null = true }

pub data Group is Json { season: Name?, hour: Int?, bands: List<BandRate> }

pub data Report is Json {
  searched_only: Bool,
  total: List<BandRate>,
  below_bands: Int,  // the window's quakes that are too weak to be in any of those
  groups: List<Group>,
}

// What one list of rates is about. The spec functions on it look at one microsecond and one stored
// detection at a time, and call none of the code that works out the rates.
spec data Subject { state: State, scale: Scale, window: Span, scope: Scope }

spec fn Subject.micros(self, kind: TimeKind, band: Int) -> Int {
  moments(@window.start, @window.end)
    .count(moment => @scope.has(moment) and @state.has_time(kind, @scale, band, moment))
}

// How many of the band's quakes came while it was listening, or else while it wasn't.
spec fn Subject.quakes(self, band: Int, while_listening: Bool) -> Int {
  @state.catalog().count(quake => @counts(quake, band, while_listening))
}

spec fn Subject.counts(self, quake: Detection, band: Int, while_listening: Bool) -> Bool {
  @window.has(quake.time)
    and @scope.has(quake.time)
    and quake.retraction is none
    and @scale.is_in_band(band, quake.strength)
    and @state.was_listening(@scale, band, quake.time) == while_listening
}

spec fn Subject.has_rates(self, sent: [BandRate]) -> Bool {
  sent.size == @scale.bands.size and every band, rate in sent {
    rate.band == @scale.bands[band].name
      and rate.min_strength == @scale.bands[band].min_strength
      and rate.listening_seconds.units == @micros(:listening, band)
      and rate.unsearched_seconds.units == @micros(:unsearched, band)
      and rate.quakes == @quakes(band, while_listening: true)
      and rate.left_out == @quakes(band, while_listening: false)
      and tallies.is_rate(rate.quakes_per_hour, rate.quakes, rate.listening_seconds.units)
  }
}

// A group's figures are for just the time that its season and hour name.
spec fn Group.is_right(
  self,
  state: State,
  scale: Scale,
  window: Span,
  grouping: Grouping,
  index: Int,
) -> Bool {
  Subject { state, scale, window, scope: :group(grouping, index) }.has_rates(@bands)
    and grouping.has_label(index, @season, @hour)
}

// What would mislead a guest, whatever is stored: a stronger band with less time than a weaker one,
// or a rate with no listening behind it.
spec fn are_sensible(sent: [BandRate]) -> Bool {
  every strong, rate in sent {
    (rate.quakes_per_hour is none) == (rate.listening_seconds.units == 0)
      and every weak in 0..strong { sent[weak].listening_seconds <= rate.listening_seconds }
  }
}

spec fn stands_in(window: Span, quake: Detection) -> Bool {
  window.has(quake.time) and quake.retraction is none
}

spec fn weaker_quakes(state: State, window: Span, than: Amplitude) -> Int {
  state.catalog().count(quake => stands_in(window, quake) and quake.strength < than)
}

spec fn is_short(span: Span, calendar: Calendar) -> Bool {
  span.end.micros() - span.start.micros() < 200_000 * calendar.day_seconds.units
}

pub fn report(state: State, window: Span, by: Split?) -> Report {
  claim if succeeds and state.is_valid() {
    state.scale is some(scale)
      and Subject { state, scale, window, scope: :total }.has_rates(result.total)
  }

  claim if succeeds {
    state.scale is some(scale)
      and result.below_bands == weaker_quakes(state, window, scale.bands[0].min_strength)
  }

  // No quake vanishes: each one in the window is in some figure, whatever its strength.
  claim if succeeds and state.is_valid() {
    result.below_bands + result.total.sum(rate => rate.quakes + rate.left_out)
      == state.catalog().count(quake => stands_in(window, quake))
  }

  claim if succeeds { result.searched_only == state.searched_only }
  claim if succeeds and by is none { result.groups.is_empty() }
  claim if succeeds and state.is_valid() and by is some(split) {
    state.scale is some(scale)
      and state.calendar is some(calendar)
      and result.groups.size == Grouping { calendar, split }.size()
      and every index, group in result.groups {
        group.is_right(state, scale, window, Grouping { calendar, split }, index)
      }
  }

  claim if succeeds {
    are_sensible(result.total) and every group in result.groups { are_sensible(group.bands) }
  }

  // Only a missing setting or too long a split is refused.
  claim if state.scale is not none and by is none { succeeds }
  claim if state.scale is not none and state.calendar is some(calendar) {
    if is_short(window, calendar) { succeeds }
  }

  // A window with no ends is never short, so this goes by the length of the mission.
  claim if state.is_valid() and state.scale is not none and state.calendar is some(calendar) {
    every mission: Span {
      if is_short(mission, calendar) and state.has_readings_only_in(mission) { succeeds }
    }
  }

  scale = state.scale else fail error.conflict("the lead hasn't set the bands", code: "no_bands")
  (conditions, detections) = (state.conditions(scale, window), state.quakes_in(window))
  whole = rates.tally(conditions, detections)
  total = band_rates(scale, whole)
  spec subject = Subject { state, scale, window, scope: :total }
  proof fetched_rows_are_enough(subject, conditions, detections, whole, total)
  below_bands = count_below_bands(detections, scale)
  proof every_quake_is_counted(subject, total)
  split = by
    else return Report { searched_only: state.searched_only, total, below_bands, groups: [] }

  calendar = state.calendar
    else fail error.conflict("the lead hasn't set the day length", code: "no_calendar")
  refuse_too_many_days(conditions.logbook, calendar)
  grouping = Grouping { calendar, split }
  tallies = rates.tally_groups(conditions, detections, grouping)
  groups = labeled(scale, grouping, tallies)
  prove every index, group in groups {
    if state.is_valid() { group.is_right(state, scale, window, grouping, index) }
  } by {
    narrowed = Subject { ..subject, scope: :group(grouping, index) }
    fetched_rows_are_enough(narrowed, conditions, detections, tallies[index], group.bands)
  }

  Report { searched_only: state.searched_only, total, below_bands, groups }
}

fn count_below_bands(detections: [Detection], scale: Scale) -> Int {
  weakest = scale.bands[0].min_strength
  detections.count(quake => quake.retraction is none and quake.strength < weakest)
}

// The switch takes just the unsearched time out of a band's listening, and doesn't change how much
// of that there is.
pub proof fn switch_takes_just_the_unsearched_time(
  on: State,
  off: State,
  window: Span,
  by: Split?,
) {
  require on.is_valid(), on.searched_only, identical(off, State { ..on, searched_only: false })
  claim if report(on, window, by) succeeds and report(off, window, by) succeeds {
    (less, more) = (report(on, window, by), report(off, window, by))
    add_up(less.total, more.total)
      and less.groups.size == more.groups.size
      and every index, group in less.groups { add_up(group.bands, more.groups[index].bands) }
  }

  scale = on.scale else return
  prove every scope: Scope {
    every band: Int {
      splits_up(
        Subject { state: on, scale, window, scope },
        Subject { state: off, scale, window, scope },
        band,
      )
    }
  } by {
    switch_splits_time(
      Subject { state: on, scale, window, scope },
      Subject { state: off, scale, window, scope },
      band,
    )
  }
}

spec fn add_up(on: [BandRate], off: [BandRate]) -> Bool {
  on.size == off.size and every band, rate in on {
    rate.listening_seconds.units + rate.unsearched_seconds.units
        == off[band].listening_seconds.units
      and rate.unsearched_seconds == off[band].unsearched_seconds
  }
}

// With the switch on, time that nobody has been through never passes for a time with no quakes.
pub proof fn unsearched_band_has_no_rate(state: State, window: Span, by: Split?, band: Size) {
  require state.is_valid(), state.searched_only
  require state.scale is some(scale) and band < scale.bands.size and every name: Name {
    if state.searches.row(name) is some(search) {
      search.retraction is not none
        or search.end <= window.start
        or window.end <= search.start
        or search.min_strength > scale.bands[band].min_strength
    }
  }

  claim if report(state, window, by) succeeds {
    sent = report(state, window, by)
    is_blank(sent.total[band]) and every group in sent.groups { is_blank(group.bands[band]) }
  }

  scale = state.scale else return
  prove every scope: Scope {
    subject = Subject { state, scale, window, scope }
    subject.micros(:listening, band) == 0 and subject.quakes(band, while_listening: true) == 0
  }
}

spec fn is_blank(rate: BandRate) -> Bool {
  rate.listening_seconds.units == 0 and rate.quakes == 0 and rate.quakes_per_hour is none
}

fn labeled(scale: Scale, grouping: Grouping, tallies: [Tallies]) -> List<Group> {
  proved require tallies.size == grouping.size(),
    every each in tallies { each.bands.size == scale.bands.size }
  claim result.size == tallies.size
  claim every index, group in result {
    shows(group.bands, scale, tallies[index])
      and grouping.has_label(index, group.season, group.hour)
  }

  List.filled_by(tallies.size, group => {
    (season, hour) = grouping.label(group)
    Group { season, hour, bands: band_rates(scale, tallies[group]) }
  })
}

const max_local_days = 200_000

// Splitting takes a step for each local hour, so a day length in the wrong unit could keep it busy
// for hours.
fn refuse_too_many_days(logbook: Logbook, calendar: Calendar) {
  claim if is_short(logbook.window, calendar) { succeeds }
  claim every mission: Span {
    if is_short(mission, calendar) and logbooks.are_within(logbook.readings, mission) { succeeds }
  }

  pieces = logbook.recorded()
  micros = pieces.sum(piece => piece.micros())
  proof pieces_fit(pieces, logbook.window.start, logbook.window.end)
  prove every mission: Span {
    if logbooks.are_within(logbook.readings, mission) {
      micros <= mission.end.micros() - mission.start.micros()
    }
  } by {
    if logbooks.are_within(logbook.readings, mission) {
      pieces_are_within(pieces, logbook, mission)
      pieces_fit(pieces, mission.start, mission.end)
    }
  }

  if micros / calendar.day_seconds.units >= max_local_days {
    fail error.new(
      422,
      "that's 200,000 local days or more, so ask for a shorter window",
      code: "too_many_days",
    )
  }
}

fn band_rates(scale: Scale, tallies: Tallies) -> List<BandRate> {
  require tallies.bands.size == scale.bands.size
  claim shows(result, scale, tallies)

  List.filled_by(scale.bands.size, band => {
    tally = tallies.bands[band]
    BandRate {
      band: scale.bands[band].name,
      min_strength: scale.bands[band].min_strength,
      listening_seconds: Seconds.units(tally.listening_micros),
      unsearched_seconds: Seconds.units(tally.unsearched_micros),
      quakes: tally.quakes,
      left_out: tally.left_out,
      quakes_per_hour: tally.quakes_per_hour(),
    }
  })
}
