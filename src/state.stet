// The stored data. This file has its tables and their indexes.
part state/rules, state/terms, state/windows, proofs/state

import error
import server/saved_state { Tx }
import server/store
import ./access { Role }
import ./bands { Amplitude, Scale }
import ./calendar { Calendar }
import ./conditions { Conditions, TimeKind }
import ./coverage { Coverage, any_vouches }
import ./detections { Detection }
import ./logbooks { Logbook }
import ./names { Name }
import ./retractions { Retraction }
import ./searches { Search }
import ./spans { Reading, Span, max_length }

// Only a hash of the key's token is kept.
pub data Key { role: Role, hash: Text }
pub data KeyIndexes { hash: store.Index<Text> }

KeyIndexes is store.Indexes<Name, Key> {
  fn add_keys(edit self, _name: Name, key: Key) { @hash.add_unique(key.hash) }
}

pub data DetectionIndexes { time: store.Index<Moment>, standing_time: store.Index<Moment> }

DetectionIndexes is store.Indexes<Name, Detection> {
  fn add_keys(edit self, _name: Name, detection: Detection) {
    @time.add(detection.time)
    if detection.retraction is none { @standing_time.add_unique(detection.time) }
  }
}

pub data SearchIndexes { start: store.Index<Moment> }

SearchIndexes is store.Indexes<Name, Search> {
  fn add_keys(edit self, _name: Name, search: Search) { @start.add(search.start) }
}

pub type State {
  pub keys: store.Table<Name, Key, store.InMemory, KeyIndexes> = store.Table(),  // by holder's name
  pub scale: Scale? = none,
  pub calendar: Calendar? = none,
  pub readings: store.Table<Moment, Reading> = store.Table(),        // by start
  pub outages: store.Table<(Moment, Moment), Span> = store.Table(),  // by start and end
  pub detections: store.Table<Name, Detection, store.InMemory, DetectionIndexes> = store.Table(),
  pub searches: store.Table<Name, Search, store.InMemory, SearchIndexes> = store.Table(),
  pub searched_only: Bool = false,  // whether a band listens only in time that's searched for it
}

pub State is store.Tables

pub const database = saved_state.Database<State>.new()
