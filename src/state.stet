// The stored data, and the rules that every change to it has to pass.
import error
import server/saved_state { Tx }
import server/store
import ./access { Role }
import ./bands { Scale }
import ./calendar { Calendar }
import ./detections { Detection }
import ./listening { Logbook }
import ./names { Name }
import ./spans { Reading, Span }

// Only a hash of the key's token is kept.
pub data Key { role: Role, hash: Text }
pub data KeyIndexes { hash: store.Index<Text> }

KeyIndexes is store.Indexes<Name, Key> {
  fn add_keys(edit self, _name: Name, key: Key) { @hash.add_unique(key.hash) }
}

pub data DetectionIndexes { time: store.Index<Moment>, standing_time: store.Index<Moment> }

DetectionIndexes is store.Indexes<Name, Detection> {
  fn add_keys(edit self, _name: Name, detection: Detection) {
    @time.add(detection.time)
    if detection.retraction is none { @standing_time.add_unique(detection.time) }
  }
}

pub type State {
  pub keys: store.Table<Name, Key, store.InMemory, KeyIndexes> = store.Table(),  // by holder's name
  pub scale: Scale? = none,
  pub calendar: Calendar? = none,
  pub readings: store.Table<Moment, Reading> = store.Table(),        // by start
  pub outages: store.Table<(Moment, Moment), Span> = store.Table(),  // by start and end
  pub detections: store.Table<Name, Detection, store.InMemory, DetectionIndexes> = store.Table(),
}

pub State is store.Tables

pub const database = saved_state.Database<State>.new()

// The readings that overlap `span`, in order. They never overlap each other, so only the last one
// to start before the span can reach into it.
pub fn State.readings_during(self, span: Span) -> store.Iter<Moment, Reading> {
  earlier = @readings.all().before(span.start).reversed().limit(1).values()
  first = if earlier is [reading] and reading.end > span.start { reading.start } else { span.start }
  @readings.all().from(first).before(span.end)
}

pub fn State.detections_during(
  self,
  span: Span,
) -> store.Iter<Name, Detection, store.InMemory, store.ByIndex<Moment>> {
  @detections.all_by(it => it.time).from(span.start).before(span.end)
}

pub fn State.logbook(self, window: Span) -> Logbook {
  Logbook {
    window,
    readings: @readings_during(window).values(),
    outages: @outages.all().before(window.end).values(),
  }
}

pub State is saved_state.Stored {
  // The routes refuse all of these first, so a broken rule means that one of them has a bug.
  fn rules(before: State, after: State, edit tx: Tx) {
    // A new table won't compile until it's listed here.
    State { keys, scale, calendar, readings, outages, detections } = after
    is_lead = tx.role == Role.lead.number

    keys_by_lead = keys.all_changes(before.keys, (_, _, _) => is_lead)
    tx.guard_rule("only the lead issues and revokes keys", keys_by_lead)
    tx.guard_rule("only the lead sets the bands", is_lead or scale == before.scale)
    tx.guard_rule("only the lead sets the calendar", is_lead or calendar == before.calendar)

    is_pipeline = tx.role == Role.pipeline.number
    noise_by_pipeline = readings.all_changes(before.readings, (_, _, _) => is_pipeline)
    tx.guard_rule("only the pipeline changes the noise readings", noise_by_pipeline)

    are_apart = readings.all_changes(before.readings, (start, _, saved) => {
      reading = saved else return true
      start == reading.start and after.readings_during(reading.span()).limit(2).keys() == [start]
    })

    tx.guard_rule("readings never overlap", are_apart)

    outages_by_pipeline = outages.all_changes(before.outages, (_, _, _) => is_pipeline)
    tx.guard_rule("only the pipeline changes the outages", outages_by_pipeline)

    by_researchers = detections.all_changes(before.detections, (_, was, now) => {
      was is not none or (tx.role == Role.researcher.number and now?.added_by == tx.user_id)
    })

    tx.guard_rule("only researchers append detections, in their own name", by_researchers)

    none_rewritten = detections.all_changes(before.detections, (_, was, now) => {
      original = was else return true
      original.retraction is none
        and now is some(edited)
        and Detection { ..edited, retraction: none } == original
    })

    kept_detections = tx.keeps_rule("a detection is never removed or rewritten", none_rewritten)
    proved require kept_detections

    rightly_retracted = detections.all_changes(before.detections, (_, _, now) => {
      detection = now else return true
      detection.retraction is none or access.may_retract(tx, detection)
    })

    tx.guard_rule("only its author or the lead retracts a detection", rightly_retracted)
  }

  // A key may be revoked while a request that used it is still running.
  fn check_caller(self, user: saved_state.AppUser, _now: Moment) {
    hash = user.key_hash else return
    if @keys.find(it => it.hash, hash) is none { fail error.new(401, code: "key_revoked") }
  }
}
