// The rules that every change to the data has to pass.
part of state

pub State is saved_state.Stored {
  // The routes refuse all of these first, so a broken rule means that one of them has a bug.
  fn rules(before: State, after: State, edit tx: Tx) {
    // A new table won't compile until it's listed here.
    State { keys, scale, calendar, readings, outages, detections, searches, searched_only } = after
    is_lead = tx.role == Role.lead.number

    keys_by_lead = keys.all_changes(before.keys, (_, _, _) => is_lead)
    tx.guard_rule("only the lead issues and revokes keys", keys_by_lead)
    tx.guard_rule("only the lead sets the bands", is_lead or scale == before.scale)
    tx.guard_rule("only the lead sets the calendar", is_lead or calendar == before.calendar)
    tx.guard_rule(
      "only the lead sets what counts",
      is_lead or searched_only == before.searched_only,
    )

    is_pipeline = tx.role == Role.pipeline.number
    noise_by_pipeline = readings.all_changes(before.readings, (_, _, _) => is_pipeline)
    tx.guard_rule("only the pipeline changes the noise readings", noise_by_pipeline)

    are_apart = readings.all_changes(before.readings, (start, _, saved) => {
      reading = saved else return true
      start == reading.start and after.readings_during(reading.span()).limit(2).keys() == [start]
    })

    tx.guard_rule("readings never overlap", are_apart)

    // Longer ones were once accepted, and what a removal leaves of one may still be longer.
    are_short = readings.all_changes(before.readings, (_, _, saved) => {
      reading = saved else return true
      reading.end - reading.start <= 2_678_400s or before.contains(reading)
    })

    tx.guard_rule("a new reading lasts at most 31 days, or is part of an old one", are_short)

    micros_lost = -readings.total_change(before.readings, reading => reading.micros())
    tx.guard_rule("no change erases more than 31 days of noise", micros_lost <= 2_678_400_000_000)

    outages_by_pipeline = outages.all_changes(before.outages, (_, _, _) => is_pipeline)
    tx.guard_rule("only the pipeline changes the outages", outages_by_pipeline)

    by_researchers = detections.all_changes(before.detections, (_, was, now) => {
      was is not none or (tx.role == Role.researcher.number and now?.added_by == tx.user_id)
    })

    tx.guard_rule("only researchers append detections, in their own name", by_researchers)

    none_rewritten = detections.all_changes(before.detections, (_, was, now) => {
      original = was else return true
      original.retraction is none
        and now is some(edited)
        and Detection { ..edited, retraction: none } == original
    })

    kept_detections = tx.keeps_rule("a detection is never removed or rewritten", none_rewritten)
    proved require kept_detections

    // This doesn't call `access.may_retract`, since a slip there would then be in the rule too.
    rightly_retracted = detections.all_changes(before.detections, (_, _, now) => {
      detection = now else return true
      retraction = detection.retraction else return true
      is_author = tx.role == Role.researcher.number and tx.user_id == detection.added_by
      (is_lead or is_author) and retraction.by == tx.user_id
    })

    kept_retractions = tx.keeps_rule(
      "only its author or the lead retracts a detection, in their own name",
      rightly_retracted,
    )
    proved require kept_retractions

    searches_by_researchers = searches.all_changes(before.searches, (_, was, now) => {
      was is not none or (tx.role == Role.researcher.number and now?.added_by == tx.user_id)
    })

    tx.guard_rule("only researchers append searches, in their own name", searches_by_researchers)

    no_search_rewritten = searches.all_changes(before.searches, (_, was, now) => {
      original = was else return true
      original.retraction is none
        and now is some(edited)
        and Search { ..edited, retraction: none } == original
    })

    kept_searches = tx.keeps_rule("a search is never removed or rewritten", no_search_rewritten)
    proved require kept_searches

    searches_rightly_retracted = searches.all_changes(before.searches, (_, _, now) => {
      search = now else return true
      retraction = search.retraction else return true
      is_author = tx.role == Role.researcher.number and tx.user_id == search.added_by
      (is_lead or is_author) and retraction.by == tx.user_id
    })

    kept_search_retractions = tx.keeps_rule(
      "only its author or the lead retracts a search, in their own name",
      searches_rightly_retracted,
    )
    proved require kept_search_retractions

    // Only the tests that break a rule on purpose skip this (see package.stet).
    if not tx.skips_proof {
      proved require if before.is_valid() { after.is_valid() }
      proved require if before.is_valid() { are_short }
    }
  }

  // A key may be revoked while a request that used it is still running.
  fn check_caller(self, user: saved_state.AppUser, _now: Moment) {
    hash = user.key_hash else return
    if @keys.find(it => it.hash, hash) is none { fail error.new(401, code: "key_revoked") }
  }
}

fn State.contains(self, piece: Reading) -> Bool {
  claim if @is_valid() { result == @has_reading_around(piece) }

  @readings_during(piece.span()).limit(1).to_list() is [(_, whole)]
    and whole.start <= piece.start
    and piece.end <= whole.end
    and whole.level == piece.level
}
