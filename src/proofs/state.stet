// The lemmas that only the proofs in state.stet use.
part of state

proof fn map_has_the_window(state: State, window: Span, by_name: Map<Name, Detection>) {
  require every name: Name {
    by_name.get(name)
      == if state.detections.row(name) is some(quake) and window.has(quake.time) {
        some(quake)
      } else {
        none
      }
  }

  claim is_permutation(
    by_name.entry_list().map(entry => entry.value),
    state.catalog().filter(quake => window.has(quake.time)),
  )

  found = by_name.entry_list().map(entry => (entry.key, entry.value))
  wanted = state.detections.entries().filter(row => window.has(row.1.time))
  prove found.all_distinct(row => row)
  prove state.detections.entries().all_distinct(row => row)
  prove wanted.all_distinct(row => row)
  prove every row in found { wanted.has(row) }
  prove every row in wanted { found.has(row) } by {
    prove by_name.get(row.0) == row.1
    prove any entry in by_name.entry_list() { entry.key == row.0 and entry.value == row.1 }
  }

  proof same_rows_once_each(found, wanted)
  proof permutation_map(found, wanted, row => row.1)
  prove identical(wanted.map(row => row.1), state.catalog().filter(quake => window.has(quake.time)))
  prove identical(found.map(row => row.1), by_name.entry_list().map(entry => entry.value))
}

proof fn same_rows_once_each(a: [(Name, Detection)], b: [(Name, Detection)]) {
  require a.all_distinct(row => row), b.all_distinct(row => row)
  require every row in a { b.has(row) }, every row in b { a.has(row) }
  claim is_permutation(a, b)

  prove every row in a + b { a.count_of(row) == b.count_of(row) } by {
    counts_once(a, row)
    counts_once(b, row)
  }
}

proof fn counts_once(rows: [(Name, Detection)], wanted: (Name, Detection)) {
  require rows.all_distinct(row => row)
  claim rows.count_of(wanted) == if rows.has(wanted) { 1 } else { 0 }
}
