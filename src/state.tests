// These tests break each rule in `State.rules` on purpose. The routes never do, so nothing else
// would notice if a rule were weakened or removed.

// Returns the roles that the rules allow to make this edit.
fn roles_allowed(before: State, make_edit: fn(edit State)) -> List<Role> {
  var after = copy before
  make_edit(edit after)
  Role.all.filter(role => {
    var tx = saved_state.fake_tx("ann", Moment.epoch(), role.number)
    saved_state.run_rules(before, after, edit tx)
    tx.broken_rule is none
  })
}

test "only the lead issues and revokes keys" {
  key = Key { role: :guest, hash: "00" }
  expect roles_allowed(State {}, state => state.keys.insert("bo", key)) == [:lead]
}

test "only the lead sets the bands" {
  scale = Scale { signal_to_noise: 2, bands: [bands.Band { name: "all", min_strength: 1 }] }
  expect roles_allowed(State {}, state => state.scale = scale) == [:lead]
}
