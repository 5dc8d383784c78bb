// The stored data, and the rules that every change to it has to pass.
part proofs/state

import error
import server/saved_state { Tx }
import server/store
import ./access { Role }
import ./bands { Amplitude, Scale }
import ./calendar { Calendar }
import ./coverage { Coverage, TimeKind, any_vouches }
import ./detections { Detection }
import ./listening { Logbook }
import ./names { Name }
import ./searches { Search, longest_search }
import ./spans { Reading, Span }

// Only a hash of the key's token is kept.
pub data Key { role: Role, hash: Text }
pub data KeyIndexes { hash: store.Index<Text> }

KeyIndexes is store.Indexes<Name, Key> {
  fn add_keys(edit self, _name: Name, key: Key) { @hash.add_unique(key.hash) }
}

pub data DetectionIndexes { time: store.Index<Moment>, standing_time: store.Index<Moment> }

DetectionIndexes is store.Indexes<Name, Detection> {
  fn add_keys(edit self, _name: Name, detection: Detection) {
    @time.add(detection.time)
    if detection.retraction is none { @standing_time.add_unique(detection.time) }
  }
}

pub data SearchIndexes { start: store.Index<Moment> }

SearchIndexes is store.Indexes<Name, Search> {
  fn add_keys(edit self, _name: Name, search: Search) { @start.add(search.start) }
}

pub type State {
  pub keys: store.Table<Name, Key, store.InMemory, KeyIndexes> = store.Table(),  // by holder's name
  pub scale: Scale? = none,
  pub calendar: Calendar? = none,
  pub readings: store.Table<Moment, Reading> = store.Table(),        // by start
  pub outages: store.Table<(Moment, Moment), Span> = store.Table(),  // by start and end
  pub detections: store.Table<Name, Detection, store.InMemory, DetectionIndexes> = store.Table(),
  pub searches: store.Table<Name, Search, store.InMemory, SearchIndexes> = store.Table(),
  pub searched_only: Bool = false,  // whether a band listens only in time that's searched for it
}

pub State is store.Tables

pub const database = saved_state.Database<State>.new()

// What fetching a window's rows relies on: each is filed under its own time, and no two readings
// overlap.
pub spec fn State.is_valid(self) -> Bool { are_filed_apart(@readings) and are_filed(@outages) }

spec fn are_filed_apart(readings: store.Table<Moment, Reading>) -> Bool {
  every start: Moment {
    if readings.row(start) is some(reading) {
      reading.start == start and every later: Moment {
        if start < later < reading.end { readings.row(later) is none }
      }
    }
  }
}

spec fn are_filed(outages: store.Table<(Moment, Moment), Span>) -> Bool {
  every key: (Moment, Moment) {
    if outages.row(key) is some(outage) { key == (outage.start, outage.end) }
  }
}

pub proof fn new_state_is_valid() { claim State {}.is_valid() }

// Whether a stored reading gives the noise this level at this moment.
pub spec fn State.had_level(self, moment: Moment, level: Amplitude) -> Bool {
  any key: Moment {
    @readings.row(key) is some(reading)
      and reading.start <= moment < reading.end
      and reading.level == level
  }
}

// Whether a band was listening at this moment, going by all of the stored rows.
pub spec fn State.was_listening(self, scale: Scale, band: Int, moment: Moment) -> Bool {
  @could_hear(scale, band, moment) and (not @searched_only or @is_searched(scale, band, moment))
}

pub spec fn State.is_unsearched(self, scale: Scale, band: Int, moment: Moment) -> Bool {
  @could_hear(scale, band, moment) and not @is_searched(scale, band, moment)
}

pub spec fn State.has_time(self, kind: TimeKind, scale: Scale, band: Int, moment: Moment) -> Bool {
  match kind {
    :listening => @was_listening(scale, band, moment)
    :unsearched => @is_unsearched(scale, band, moment)
  }
}

pub spec fn State.could_hear(self, scale: Scale, band: Int, moment: Moment) -> Bool {
  @was_quiet(scale, band, moment) and not @was_down(moment)
}

pub spec fn State.is_searched(self, scale: Scale, band: Int, moment: Moment) -> Bool {
  any name: Name {
    @searches.row(name) is some(search) and search.vouches_for(scale, band, moment)
  }
}

spec fn State.was_quiet(self, scale: Scale, band: Int, moment: Moment) -> Bool {
  any key: Moment {
    @readings.row(key) is some(reading)
      and reading.start <= moment < reading.end
      and scale.is_quiet_for(band, reading.level)
  }
}

spec fn State.was_down(self, moment: Moment) -> Bool {
  any key: (Moment, Moment) {
    @outages.row(key) is some(outage) and outage.start <= moment < outage.end
  }
}

// Whether this is all or part of one stored reading, at its level.
pub spec fn State.has_reading_around(self, piece: Reading) -> Bool {
  any key: Moment {
    @readings.row(key) is some(whole)
      and whole.start <= piece.start
      and piece.end <= whole.end
      and whole.level == piece.level
  }
}

pub spec fn State.has_readings_only_in(self, span: Span) -> Bool {
  every key: Moment {
    if @readings.row(key) is some(reading) {
      span.start <= reading.start and reading.end <= span.end
    }
  }
}

// The readings that overlap `span`, in order. They never overlap each other, so only the last one
// to start before the span can reach into it.
pub fn State.readings_during(self, span: Span) -> store.Iter<Moment, Reading> {
  claim result.plan.is_exact
    and not result.plan.is_reversed
    and not result.plan.is_limited
    and not result.has_started
  claim if are_filed_apart(@readings) {
    every key: Moment {
      result.plan.rows.get(key)
        == if @readings.row(key) is some(reading)
            and reading.start < span.end
            and span.start < reading.end {
              some(reading)
            } else {
              none
            }
    }
  }

  earlier = @readings.all().before(span.start).reversed().limit(1).to_list()
  first = if earlier is [(_, reading)] and reading.end > span.start {
    reading.start
  } else {
    span.start
  }

  @readings.all().from(first).before(span.end)
}

fn State.contains(self, piece: Reading) -> Bool {
  claim if @is_valid() { result == @has_reading_around(piece) }

  @readings_during(piece.span()).limit(1).to_list() is [(_, whole)]
    and whole.start <= piece.start
    and piece.end <= whole.end
    and whole.level == piece.level
}

pub fn State.detections_during(
  self,
  span: Span,
) -> store.Iter<Name, Detection, store.InMemory, store.ByIndex<Moment>> {
  @detections.all_by(it => it.time).from(span.start).before(span.end)
}

// The searches that overlap `span`, and some that end before it, by start and then name.
pub fn State.searches_near(
  self,
  span: Span,
) -> store.Iter<Name, Search, store.InMemory, store.ByIndex<Moment>> {
  @searches.all_by(it => it.start).from(span.start - longest_search).before(span.end)
}

// Every detection that has been accepted, whether or not it was retracted.
pub spec fn State.catalog(self) -> List<Detection> { @detections.entries().map(row => row.1) }

// Each detection in the window, once. They go through a Map because a proof doesn't know that a
// walk by an index never repeats a row.
pub fn State.quakes_in(self, window: Span) -> List<Detection> {
  claim is_permutation(result, @catalog().filter(quake => window.has(quake.time)))

  by_name = @detections_during(window).to_map()
  proof map_has_the_window(self, window, by_name)
  by_name.values()
}

// The beginning of the window, cut short so that no more than about this many readings, or this
// many outages, start in it.
pub fn State.first_part(self, window: Span, rows: Int) -> Span {
  require rows > 0
  claim result.start == window.start and result.end <= window.end

  readings = @readings.all().after(window.start).before(window.end).limit(rows).keys()
  outages = @outages.all().after(window.start).before(window.end).limit(rows).keys()
  reading_cut = readings.get(rows - 1) else window.end
  outage_cut = outages.get(rows - 1)?.0 else window.end
  Span { start: window.start, end: min(reading_cut, outage_cut) }
}

// Whether the logbook has all that's needed to say when a band could be heard in its window.
pub spec fn State.agrees_with(self, logbook: Logbook, scale: Scale) -> Bool {
  every band: Int {
    every moment: Moment {
      logbook.could_hear(scale, band, moment)
        == (logbook.window.has(moment) and @could_hear(scale, band, moment))
    }
  }
}

pub fn State.logbook(self, window: Span) -> Logbook {
  claim result.window == window
  claim if @is_valid() {
    every scale: Scale { @agrees_with(result, scale) }
  }

  claim if @is_valid() {
    every span: Span {
      if @has_readings_only_in(span) { listening.are_within(result.readings, span) }
    }
  }

  readings = @readings_during(window).values()
  prove if @is_valid() {
    every key: Moment {
      if @readings.row(key) is some(reading)
          and reading.start < window.end
          and window.start < reading.end {
        readings.has(reading)
      }
    }
  }

  outages = @outages.all().before(window.end).values()
  prove if @is_valid() {
    every moment: Moment {
      if window.has(moment) { listening.covers(outages, moment) == @was_down(moment) }
    }
  }

  prove if @is_valid() {
    every scale: Scale {
      every band: Int {
        every moment: Moment {
          if window.has(moment) {
            listening.is_quiet_at(readings, scale, band, moment) == @was_quiet(scale, band, moment)
          }
        }
      }
    }
  }

  Logbook { window, readings, outages }
}

// Whether the coverage says just what the stored searches and the switch do about the window.
pub spec fn State.is_covered_by(self, searched: Coverage, scale: Scale, window: Span) -> Bool {
  searched.searched_only == @searched_only and every band in 0..scale.bands.size {
    every moment: Moment {
      if window.has(moment) {
        searched.has(band, moment) == @is_searched(scale, band, moment)
      }
    }
  }
}

pub fn State.coverage(self, scale: Scale, window: Span) -> Coverage {
  claim @is_covered_by(result, scale, window)

  near = @searches_near(window).values()
  prove every search in near {
    any name: Name { @searches.row(name) == search }
  }

  // No search is long enough to reach the window from further back.
  prove every name: Name {
    if @searches.row(name) is some(search)
        and search.start < window.end
        and window.start < search.end {
      near.has(search)
    }
  }

  prove every band in 0..scale.bands.size {
    every moment: Moment {
      if window.has(moment) {
        any_vouches(near, scale, band, moment) == @is_searched(scale, band, moment)
      }
    }
  }

  Coverage(near, scale, window, @searched_only)
}

// The beginning of the window, cut short so that no more than about this many searches start in
// it, and as much of its coverage as this kind of time depends on.
pub fn State.first_coverage(
  self,
  kind: TimeKind,
  scale: Scale,
  window: Span,
  rows: Int,
) -> (Span, Coverage) {
  require rows > 0
  claim result.0.start == window.start and result.0.end <= window.end
  claim every band in 0..scale.bands.size {
    every moment: Moment {
      if result.0.has(moment) {
        @has_time(kind, scale, band, moment)
          == (@could_hear(scale, band, moment) and result.1.admits(kind, band, moment))
      }
    }
  }

  if kind is :listening and not @searched_only {
    return (window, Coverage { stretches: [], searched_only: false })
  }

  later = @searches.all_by(it => it.start).after(window.start).before(window.end)
  end = later.limit(rows).values().get(rows - 1)?.start else window.end
  span = Span { start: window.start, end }
  (span, @coverage(scale, span))
}

pub State is saved_state.Stored {
  // The routes refuse all of these first, so a broken rule means that one of them has a bug.
  fn rules(before: State, after: State, edit tx: Tx) {
    // A new table won't compile until it's listed here.
    State { keys, scale, calendar, readings, outages, detections, searches, searched_only } = after
    is_lead = tx.role == Role.lead.number

    keys_by_lead = keys.all_changes(before.keys, (_, _, _) => is_lead)
    tx.guard_rule("only the lead issues and revokes keys", keys_by_lead)
    tx.guard_rule("only the lead sets the bands", is_lead or scale == before.scale)
    tx.guard_rule("only the lead sets the calendar", is_lead or calendar == before.calendar)
    tx.guard_rule(
      "only the lead sets what counts",
      is_lead or searched_only == before.searched_only,
    )

    is_pipeline = tx.role == Role.pipeline.number
    noise_by_pipeline = readings.all_changes(before.readings, (_, _, _) => is_pipeline)
    tx.guard_rule("only the pipeline changes the noise readings", noise_by_pipeline)

    are_apart = readings.all_changes(before.readings, (start, _, saved) => {
      reading = saved else return true
      start == reading.start and after.readings_during(reading.span()).limit(2).keys() == [start]
    })

    tx.guard_rule("readings never overlap", are_apart)

    // Longer ones were once accepted, and what a removal leaves of one may still be longer.
    are_short = readings.all_changes(before.readings, (_, _, saved) => {
      reading = saved else return true
      reading.end - reading.start <= 2_678_400s or before.contains(reading)
    })

    tx.guard_rule("a new reading lasts at most 31 days, or is part of an old one", are_short)

    micros_lost = -readings.total_change(before.readings, reading => reading.micros())
    tx.guard_rule("no change erases more than 31 days of noise", micros_lost <= 2_678_400_000_000)

    outages_by_pipeline = outages.all_changes(before.outages, (_, _, _) => is_pipeline)
    tx.guard_rule("only the pipeline changes the outages", outages_by_pipeline)

    by_researchers = detections.all_changes(before.detections, (_, was, now) => {
      was is not none or (tx.role == Role.researcher.number and now?.added_by == tx.user_id)
    })

    tx.guard_rule("only researchers append detections, in their own name", by_researchers)

    none_rewritten = detections.all_changes(before.detections, (_, was, now) => {
      original = was else return true
      original.retraction is none
        and now is some(edited)
        and Detection { ..edited, retraction: none } == original
    })

    kept_detections = tx.keeps_rule("a detection is never removed or rewritten", none_rewritten)
    proved require kept_detections

    // This doesn't call `access.may_retract`, since a slip there would then be in the rule too.
    rightly_retracted = detections.all_changes(before.detections, (_, _, now) => {
      detection = now else return true
      retraction = detection.retraction else return true
      is_author = tx.role == Role.researcher.number and tx.user_id == detection.added_by
      (is_lead or is_author) and retraction.by == tx.user_id
    })

    kept_retractions = tx.keeps_rule(
      "only its author or the lead retracts a detection, in their own name",
      rightly_retracted,
    )
    proved require kept_retractions

    searches_by_researchers = searches.all_changes(before.searches, (_, was, now) => {
      was is not none or (tx.role == Role.researcher.number and now?.added_by == tx.user_id)
    })

    tx.guard_rule("only researchers append searches, in their own name", searches_by_researchers)

    no_search_rewritten = searches.all_changes(before.searches, (_, was, now) => {
      original = was else return true
      original.retraction is none
        and now is some(edited)
        and Search { ..edited, retraction: none } == original
    })

    kept_searches = tx.keeps_rule("a search is never removed or rewritten", no_search_rewritten)
    proved require kept_searches

    searches_rightly_retracted = searches.all_changes(before.searches, (_, _, now) => {
      search = now else return true
      retraction = search.retraction else return true
      is_author = tx.role == Role.researcher.number and tx.user_id == search.added_by
      (is_lead or is_author) and retraction.by == tx.user_id
    })

    kept_search_retractions = tx.keeps_rule(
      "only its author or the lead retracts a search, in their own name",
      searches_rightly_retracted,
    )
    proved require kept_search_retractions

    // Only the tests that break a rule on purpose skip this (see package.stet).
    if not tx.skips_proof {
      proved require if before.is_valid() { after.is_valid() }
      proved require if before.is_valid() { are_short }
    }
  }

  // A key may be revoked while a request that used it is still running.
  fn check_caller(self, user: saved_state.AppUser, _now: Moment) {
    hash = user.key_hash else return
    if @keys.find(it => it.hash, hash) is none { fail error.new(401, code: "key_revoked") }
  }
}
