import ./groups { Split }
import ./missions { Mission, floors }
import ./state { State }

fn stored(mission: Mission) -> State {
  var state = State { searched_only: mission.searched_only }
  for reading in mission.readings() { state.readings.insert(reading.start, reading) }
  for outage in mission.outages.map(each => each.span()) {
    state.outages.put((outage.start, outage.end), outage)
  }

  for index, quake in mission.quakes { state.detections.insert("q{index}", quake.detection()) }
  for index, look in mission.searches { state.searches.insert("s{index}", look.search()) }

  state
}

test "every total and every group agrees with the model" (mission: Mission, split: Split) {
  (state, window, scale) = (stored(mission), mission.window(), mission.scale())
  (conditions, detections) = (state.conditions(scale, window), state.quakes_in(window))
  grouping = Grouping { calendar: mission.calendar(), split }
  total = tally(conditions, detections)
  groups = tally_groups(conditions, detections, grouping)
  for band in 0..floors.size {
    expect total.bands[band] == mission.expected(band, _ => true)
    for index, group in groups {
      label = grouping.label(index)
      expect group.bands[band]
        == mission.expected(band, second => mission.label_at(second, split) == label)
    }
  }
}
