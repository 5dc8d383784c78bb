// The stored data, and the rules that every change to it has to pass.
import error
import server/saved_state { Tx }
import server/store
import ./access { Role }
import ./bands { Scale }
import ./names { Name }

// Only a hash of the key's token is kept.
pub data Key { role: Role, hash: Text }
pub data KeyIndexes { hash: store.Index<Text> }

KeyIndexes is store.Indexes<Name, Key> {
  fn add_keys(edit self, _name: Name, key: Key) { @hash.add_unique(key.hash) }
}

pub type State {
  pub keys: store.Table<Name, Key, store.InMemory, KeyIndexes> = store.Table(),  // by holder's name
  pub scale: Scale? = none,
}

pub State is store.Tables

pub const database = saved_state.Database<State>.new()

pub State is saved_state.Stored {
  // The routes refuse all of these first, so a broken rule means that one of them has a bug.
  fn rules(before: State, after: State, edit tx: Tx) {
    // A new table won't compile until it's listed here.
    State { keys, scale } = after
    is_lead = tx.role == Role.lead.number

    keys_by_lead = keys.all_changes(before.keys, (_, _, _) => is_lead)
    tx.guard_rule("only the lead issues and revokes keys", keys_by_lead)
    tx.guard_rule("only the lead sets the bands", is_lead or scale == before.scale)
  }

  // A key may be revoked while a request that used it is still running.
  fn check_caller(self, user: saved_state.AppUser, _now: Moment) {
    hash = user.key_hash else return
    if @keys.find(it => it.hash, hash) is none { fail error.new(401, code: "key_revoked") }
  }
}
