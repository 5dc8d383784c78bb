// The lemmas that only the proofs in state/windows.stet use.
part of state

proof fn map_has_the_window(state: State, window: Span, by_name: Map<Name, Detection>) {
  require every name: Name {
    by_name.get(name)
      == if state.detections.row(name) is some(quake) and window.has(quake.time) {
        some(quake)
      } else {
        none
      }
  }

  claim is_permutation(
    by_name.entry_list().map(entry => entry.value),
    state.catalog().filter(quake => window.has(quake.time)),
  )

  found = by_name.entry_list().map(entry => (entry.key, entry.value))
  wanted = state.detections.entries().filter(row => window.has(row.1.time))
  prove state.detections.entries().all_distinct(row => row)
  prove every row in wanted { found.has(row) } by { prove by_name.get(row.0) == row.1 }

  proof same_rows_once_each(found, wanted)
  proof permutation_map(found, wanted, row => row.1)
  prove identical(wanted.map(row => row.1), state.catalog().filter(quake => window.has(quake.time)))
}

proof fn same_rows_once_each(a: [(Name, Detection)], b: [(Name, Detection)]) {
  require a.all_distinct(row => row), b.all_distinct(row => row)
  require every row in a { b.has(row) }, every row in b { a.has(row) }
  claim is_permutation(a, b)
}
