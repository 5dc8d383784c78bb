// Compares the rates with a model that looks at one second at a time. The model is written from the
// spec, and calls nothing of the code's.
import ./bands { Band }
import ./calendar { Calendar, Season }
import ./groups { Split }
import ./helpers { at, quake, reading, retracted, span }
import ./state { State }
import ./tallies { Tally }

// These have few values, so that things often touch, overlap or tie.
type Second = Int where -60 <= it <= 60
type Length = Int where 1 <= it <= 40
type Level = Int where 0 <= it <= 4
type Strength = Int where 0 <= it <= 9
type Few = Int where 1 <= it <= 2

data Noise { length: Length, level: Level? }  // With no level, it's a gap in the readings.
data Outage { start: Second, length: Length }
data Quake { second: Second, strength: Strength, is_retracted: Bool }

data Mission {
  noise: List<Noise>,  // one after another, from `first_second`
  outages: List<Outage>,
  quakes: List<Quake>,
  window_start: Second,
  window_length: Length,
  hour_seconds: Few,
  midnight: Second,
  year_start: Second,
}

const first_second = -50
const floors = [2, 4, 7]
const ratio = 2

fn Mission.window_end(self) -> Int { @window_start + 3 * @window_length }

fn Mission.is_listening(self, band: Int, second: Int) -> Bool {
  if @outages.any(outage => outage.start <= second < outage.start + outage.length) { return false }
  var start = first_second
  for noise in @noise {
    if start <= second < start + noise.length {
      return noise.level is some(level) and level * ratio <= floors[band]
    }

    start += noise.length
  }

  false
}

// The first season is 6 local hours long, and the second is 12.
fn Mission.label_at(self, second: Int, split: Split) -> (Text?, Int?) {
  hour = (second - @midnight).floor_div(@hour_seconds).floor_mod(24)
  hour_of_year = (second - @year_start).floor_div(@hour_seconds).floor_mod(18)
  season: Text = if hour_of_year < 6 { "short" } else { "long" }
  (if split is :hour { none } else { season }, if split is :season { none } else { hour })
}

fn Mission.expected(self, band: Int, is_in_group: fn(Int) -> Bool) -> Tally {
  var expected = Tally {}
  for second in @window_start..@window_end() {
    if not is_in_group(second) { continue }
    quakes = @quakes.count(each => {
      each.second == second
        and not each.is_retracted
        and floors.count(floor => floor <= each.strength) == band + 1
    })

    if @is_listening(band, second) {
      expected.listening_micros += 1_000_000
      expected.quakes += quakes
    } else {
      expected.left_out += quakes
    }
  }

  expected
}

fn Mission.stored(self) -> State {
  var state = State {}, start = first_second
  for noise in @noise {
    if noise.level is some(level) {
      state.readings.insert(at(start), reading(start, start + noise.length, Amplitude(level)))
    }

    start += noise.length
  }

  for outage in @outages {
    down = span(outage.start, outage.start + outage.length)
    state.outages.put((down.start, down.end), down)
  }

  for index, each in @quakes {
    detection = quake(each.second, Amplitude(each.strength))
    state.detections.insert(
      "q{index}",
      if each.is_retracted { retracted(detection) } else { detection },
    )
  }

  state
}

fn Mission.calendar(self) -> Calendar {
  Calendar {
    day_seconds: calendar.DaySeconds(24 * @hour_seconds),
    midnight: at(@midnight),
    year_start: at(@year_start),
    seasons: [Season { name: "short", days: 0.25 }, Season { name: "long", days: 0.5 }],
  }
}

test "every total and every group agrees with the model" (mission: Mission, split: Split) {
  scale = Scale {
    signal_to_noise: 2,
    bands: floors.map(floor => Band { name: "from{floor}", min_strength: Amplitude(floor) }),
  }

  (state, window) = (mission.stored(), span(mission.window_start, mission.window_end()))
  (logbook, detections) = (state.logbook(window), state.detections_during(window).values())
  grouping = Grouping { calendar: mission.calendar(), split }
  total = tally(logbook, detections, scale)
  groups = tally_groups(logbook, detections, scale, grouping)
  for band in 0..floors.size {
    expect total.bands[band] == mission.expected(band, _ => true)
    for index, group in groups {
      label = grouping.label(index)
      expect group.bands[band]
        == mission.expected(band, second => mission.label_at(second, split) == label)
    }
  }
}
