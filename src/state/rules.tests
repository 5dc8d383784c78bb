// These tests break each rule in `State.rules` on purpose. The routes never do, so nothing else
// would notice if a rule were weakened or removed.
import ../bands { Band, BandSetting }
import ../helpers { at, quake, reading, retracted, retracted_search, search, span }

// Returns the roles that the rules allow to make this edit.
fn roles_allowed(before: State, make_edit: fn(edit State)) -> List<Role> {
  var after = copy before
  make_edit(edit after)
  Role.all.filter(role => {
    var tx = saved_state.fake_tx("ann", Moment.epoch(), role.number)
    saved_state.run_rules(before, after, edit tx)
    tx.broken_rule is none
  })
}

test "only the lead issues and revokes keys" {
  key = Key { role: :guest, hash: "00" }
  expect roles_allowed(State {}, state => state.keys.insert("bo", key)) == [:lead]
}

test "only the lead sets the bands" {
  scale: Scale = BandSetting { signal_to_noise: 2, bands: [Band { name: "all", min_strength: 1 }] }
  expect roles_allowed(State {}, state => state.scale = scale) == [:lead]
}

test "only the pipeline changes the noise readings, and they never overlap" {
  var before = State {}
  before.readings.insert(at(10), reading(10, 20, 1))
  expect roles_allowed(before, state => state.readings.remove(at(10))) == [:pipeline]
  for start in 0..30 {
    allowed =
      roles_allowed(before, state => state.readings.put(at(start), reading(start, start + 3, 2)))
    is_apart = start <= 7 or start >= 20 or start == 10  // At 10, it takes the other's place.
    expect if is_apart { allowed == [:pipeline] } else { allowed.is_empty() }
  }

  expect roles_allowed(before, state => state.readings.put(at(30), reading(15, 40, 2))).is_empty()
}

test "a new reading lasts at most 31 days, or is part of an old one" {
  month = 31 * 86_400
  var before = State {}
  before.readings.insert(at(0), reading(0, 2 * month, 1))
  (start, end, is_allowed) = each(
    (-month, 0, true),
    (-month - 1, 0, false),
    (0, month + 1, true),
    (month - 1, 2 * month, true),
    (-1, month + 1, false),
    (month - 1, 2 * month + 1, false),
  )

  allowed = roles_allowed(before, state => {
    state.readings.remove(at(0))
    state.readings.insert(at(start), reading(start, end, 1))
  })

  expect if is_allowed { allowed == [:pipeline] } else { allowed.is_empty() }
}

test "no change erases more than 31 days of noise" {
  month = 31 * 86_400
  var before = State {}
  before.readings.insert(at(0), reading(0, month, 1))
  before.readings.insert(at(month), reading(month, month + 1, 1))
  expect roles_allowed(before, state => state.readings.remove(at(0))) == [:pipeline]
  expect roles_allowed(before, state => {
    state.readings.remove(at(0))
    state.readings.remove(at(month))
  }).is_empty()
}

test "only the pipeline changes the outages" {
  expect roles_allowed(State {}, state => state.outages.put((at(1), at(2)), span(1, 2)))
    == [:pipeline]
}

test "only researchers append detections, in their own name" {
  expect roles_allowed(State {}, state => state.detections.insert("q", quake(1, 5)))
    == [:researcher]
  forged = Detection { ..quake(1, 5), added_by: "bo" }
  expect roles_allowed(State {}, state => state.detections.insert("q", forged)).is_empty()
}

test "a detection is never removed or rewritten" {
  var before = State {}
  before.detections.insert("q", quake(1, 5))
  expect roles_allowed(before, state => state.detections.remove("q")).is_empty()
  expect roles_allowed(before, state => state.detections.put("q", quake(1, 6))).is_empty()
}

test "only the lead sets the calendar" (calendar: Calendar) {
  expect roles_allowed(State {}, state => state.calendar = calendar) == [:lead]
}

test "only its author or the lead retracts a detection, and that can't be undone" {
  (anns, bos) = (quake(1, 5), Detection { ..quake(2, 5), added_by: "bo" })
  var before = State {}
  before.detections.insert("a", anns)
  before.detections.insert("b", bos)
  before.detections.insert("gone", retracted(quake(3, 5)))
  expect roles_allowed(before, state => state.detections.put("a", retracted(anns)))
    == [:researcher, :lead]
  expect roles_allowed(before, state => state.detections.put("b", retracted(bos))) == [:lead]
  expect roles_allowed(before, state => state.detections.put("a", retracted(quake(1, 6))))
    .is_empty()
  expect roles_allowed(before, state => state.detections.put("gone", quake(3, 5))).is_empty()
}

test "nobody retracts a detection in someone else's name" {
  var before = State {}
  before.detections.insert("q", quake(1, 5))
  retraction = Retraction { reason: "wind", by: "bo", at: at(0) }
  forged = Detection { ..quake(1, 5), retraction }
  expect roles_allowed(before, state => state.detections.put("q", forged)).is_empty()
}

test "only researchers append searches, in their own name" {
  expect roles_allowed(State {}, state => state.searches.insert("s", search(1, 2, 5)))
    == [:researcher]
  forged = Search { ..search(1, 2, 5), added_by: "bo" }
  expect roles_allowed(State {}, state => state.searches.insert("s", forged)).is_empty()
}

test "a search is never removed or rewritten" {
  var before = State {}
  before.searches.insert("s", search(1, 2, 5))
  expect roles_allowed(before, state => state.searches.remove("s")).is_empty()
  for other in [search(0, 2, 5), search(1, 3, 5), search(1, 2, 4)] {
    expect roles_allowed(before, state => state.searches.put("s", other)).is_empty()
    expect roles_allowed(before, state => state.searches.put("s", retracted_search(other)))
      .is_empty()
  }
}

test "only its author or the lead retracts a search, in their own name and for good" {
  (anns, bos) = (search(1, 2, 5), Search { ..search(1, 2, 5), added_by: "bo" })
  var before = State {}
  before.searches.insert("a", anns)
  before.searches.insert("b", bos)
  before.searches.insert("gone", retracted_search(anns))
  expect roles_allowed(before, state => state.searches.put("a", retracted_search(anns)))
    == [:researcher, :lead]
  expect roles_allowed(before, state => state.searches.put("b", retracted_search(bos))) == [:lead]
  expect roles_allowed(before, state => state.searches.put("a", retracted_search(anns, by: "bo")))
    .is_empty()
  expect roles_allowed(before, state => state.searches.put("gone", anns)).is_empty()
}

test "only the lead sets what counts" (searched_only: Bool) {
  expect roles_allowed(State { searched_only }, state => state.searched_only = not searched_only)
    == [:lead]
}
