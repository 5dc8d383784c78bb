// The rules that every change to the data has to pass.
part of state

pub State is saved_state.Stored {
  // The routes refuse all of these first, so a broken rule means that one of them has a bug.
  fn rules(before: State, after: State, edit tx: Tx) {
    // A new table won't compile until it's listed here.
    State { keys, scale, calendar, readings, outages, detections, searches, searched_only } = after
    is_lead = tx.role == Role.lead.number

    keys_by_lead = keys.all_changes(before.keys, (_, _, _) => is_lead)
    tx.guard_rule("only the lead issues and revokes keys", keys_by_lead)
    tx.guard_rule("only the lead sets the bands", is_lead or scale == before.scale)
    tx.guard_rule("only the lead sets the calendar", is_lead or calendar == before.calendar)
    tx.guard_rule(
      "only the lead sets what counts",
      is_lead or searched_only == before.searched_only,
    )

    is_pipeline = tx.role == Role.pipeline.number
    noise_by_pipeline = readings.all_changes(before.readings, (_, _, _) => is_pipeline)
    tx.guard_rule("only the pipeline changes the noise readings", noise_by_pipeline)
    guard_readings(before, after, edit tx)

    outages_by_pipeline = outages.all_changes(before.outages, (_, _, _) => is_pipeline)
    tx.guard_rule("only the pipeline changes the outages", outages_by_pipeline)

    guard_entries(
      before.detections,
      detections,
      edit tx,
      author: detection => detection.added_by,
      retraction: detection => detection.retraction,
      as_appended: detection => Detection { ..detection, retraction: none },
    )

    guard_entries(
      before.searches,
      searches,
      edit tx,
      author: search => search.added_by,
      retraction: search => search.retraction,
      as_appended: search => Search { ..search, retraction: none },
    )

    // Only the tests that break a rule on purpose skip this (see package.stet).
    if not tx.skips_proof {
      proved require if before.is_valid() { after.is_valid() }
    }
  }

  // A key may be revoked while a request that used it is still running.
  fn check_caller(self, user: saved_state.AppUser, _now: Moment) {
    hash = user.key_hash else return
    if @keys.find(it => it.hash, hash) is none { fail error.new(401, code: "key_revoked") }
  }
}

// This isn't the routes' `max_length`, since a slip there would then be in the rules too.
const thirty_one_days = 2_678_400s

inline fn guard_readings(before: State, after: State, edit tx: Tx) {
  are_apart = after.readings.all_changes(before.readings, (start, _, saved) => {
    reading = saved else return true
    start == reading.start and after.readings_during(reading.span()).limit(2).keys() == [start]
  })

  tx.guard_rule("readings never overlap", are_apart)

  // Longer ones were once accepted, and what a removal leaves of one may still be longer.
  are_short = after.readings.all_changes(before.readings, (_, _, saved) => {
    reading = saved else return true
    reading.end - reading.start <= thirty_one_days or before.contains(reading)
  })

  tx.guard_rule("a new reading lasts at most 31 days, or is part of an old one", are_short)
  if not tx.skips_proof {
    proved require if before.is_valid() { are_short }
  }

  micros_lost = -after.readings.total_change(before.readings, reading => reading.micros())
  tx.guard_rule(
    "no change erases more than 31 days of noise",
    micros_lost <= thirty_one_days.micros(),
  )
}

fn State.contains(self, piece: Reading) -> Bool {
  claim if @is_valid() { result == @has_reading_around(piece) }

  @readings_during(piece.span()).limit(1).to_list() is [(_, whole)]
    and whole.start <= piece.start
    and piece.end <= whole.end
    and whole.level == piece.level
}

// The rules for a table of entries, which are detections or searches. They use neither
// `entries.Entry` nor `access.may_retract`, since a slip there would then be in the rules too.
inline fn guard_entries<T: Copy + Owned + Equal, By: store.Indexes<Name, T>>(
  before: store.Table<Name, T, store.InMemory, By>,
  after: store.Table<Name, T, store.InMemory, By>,
  edit tx: Tx,
  author: pure fn(T) -> Text,
  retraction: pure fn(T) -> Retraction?,
  as_appended: pure fn(T) -> T,
) {
  is_researcher = tx.role == Role.researcher.number
  by_researchers = after.all_changes(before, (_, was, now) => {
    was is not none or (is_researcher and now is some(entry) and author(entry) == tx.user_id)
  })

  tx.guard_rule("only researchers append entries, in their own name", by_researchers)

  none_rewritten = after.all_changes(before, (_, was, now) => {
    original = was else return true
    retraction(original) is none and now is some(edited) and as_appended(edited) == original
  })

  kept_entries = tx.keeps_rule("an entry is never removed or rewritten", none_rewritten)
  proved require kept_entries

  rightly_retracted = after.all_changes(before, (_, _, now) => {
    entry = now else return true
    signed = retraction(entry) else return true
    is_author = is_researcher and tx.user_id == author(entry)
    (tx.role == Role.lead.number or is_author) and signed.by == tx.user_id
  })

  kept_retractions = tx.keeps_rule(
    "only its author or the lead retracts an entry, in their own name",
    rightly_retracted,
  )
  proved require kept_retractions
}
