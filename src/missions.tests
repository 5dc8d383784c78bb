// Small made-up missions, and a model that looks at one second of them at a time. The model is
// written from the spec, and calls nothing of the code's.
import ./bands { Amplitude, Band, BandSetting, Ratio, Scale }
import ./calendar { Calendar, Season }
import ./detections { Detection }
import ./groups { Split }
import ./helpers { at, quake, reading, retracted, retracted_search, search, span }
import ./searches { Search }
import ./spans { Reading, Span }
import ./tallies { Tally }

// These have few values, so that things often touch, overlap or tie.
pub type Second = Int where -60 <= it <= 60
pub type Length = Int where 1 <= it <= 40
pub type Level = Int where 0 <= it <= 4
pub type Strength = Int where 0 <= it <= 9
pub type Few = Int where 1 <= it <= 2
pub type OwnRatio = Int where 1 <= it <= 4

pub data Noise { length: Length, level: Level? }  // With no level, it's a gap in the readings.
pub data Outage { start: Second, length: Length }
pub data Quake { second: Second, strength: Strength, is_retracted: Bool }
pub data Look { start: Second, length: Length, min_strength: Strength, is_retracted: Bool }

pub data Mission {
  noise: List<Noise>,  // one after another, from `first_second`
  outages: List<Outage>,
  quakes: List<Quake>,
  searches: List<Look>,
  searched_only: Bool,
  wanted_ratios: [OwnRatio?; 3],  // what the lead asks for, for each band
  window_start: Second,
  window_length: Length,
  hour_seconds: Few,
  midnight: Second,
  year_start: Second,
}

const first_second = -50
pub const floors = [2, 4, 7]
const shared_ratio = 2

pub fn Mission.window_end(self) -> Int { @window_start + 3 * @window_length }

// Whether the ratios that the lead asks for would let a band bear less noise than a weaker one.
pub fn Mission.has_refused_ratios(self) -> Bool {
  wanted = @wanted_ratios.map(own => own else shared_ratio)
  [(0, 1), (0, 2), (1, 2)].any(
    ((weak, strong)) => floors[strong] * wanted[weak] < floors[weak] * wanted[strong]
  )
}

fn Mission.ratio(self, band: Int) -> Int {
  if @has_refused_ratios() { shared_ratio } else { @wanted_ratios[band] else shared_ratio }
}

pub fn Mission.is_listening(self, band: Int, second: Int) -> Bool {
  @could_hear(band, second) and (@is_searched(band, second) or not @searched_only)
}

pub fn Mission.is_unsearched(self, band: Int, second: Int) -> Bool {
  @could_hear(band, second) and not @is_searched(band, second)
}

fn Mission.could_hear(self, band: Int, second: Int) -> Bool {
  if @outages.any(outage => outage.start <= second < outage.start + outage.length) { return false }
  var start = first_second
  for noise in @noise {
    if start <= second < start + noise.length {
      return noise.level is some(level) and level * @ratio(band) <= floors[band]
    }

    start += noise.length
  }

  false
}

pub fn Mission.is_searched(self, band: Int, second: Int) -> Bool {
  @searches.any(look => {
    not look.is_retracted
      and look.start <= second < look.start + look.length
      and look.min_strength <= floors[band]
  })
}

// The first season is 6 local hours long, and the second is 12.
pub fn Mission.label_at(self, second: Int, split: Split) -> (Text?, Int?) {
  hour = (second - @midnight).floor_div(@hour_seconds).floor_mod(24)
  hour_of_year = (second - @year_start).floor_div(@hour_seconds).floor_mod(18)
  season: Text = if hour_of_year < 6 { "short" } else { "long" }
  (if split is :hour { none } else { season }, if split is :season { none } else { hour })
}

pub fn Mission.expected(self, band: Int, is_in_group: fn(Int) -> Bool) -> Tally {
  var expected = Tally {}
  for second in @window_start..@window_end() {
    if not is_in_group(second) { continue }
    quakes = @quakes.count(each => {
      each.second == second
        and not each.is_retracted
        and floors.count(floor => floor <= each.strength) == band + 1
    })

    if @is_unsearched(band, second) { expected.unsearched_micros += 1_000_000 }
    if @is_listening(band, second) {
      expected.listening_micros += 1_000_000
      expected.quakes += quakes
    } else {
      expected.left_out += quakes
    }
  }

  expected
}

pub fn Mission.below_bands(self) -> Int {
  @quakes.count(each => {
    @window_start <= each.second < @window_end()
      and not each.is_retracted
      and floors.all(floor => each.strength < floor)
  })
}

// The rest of this file turns a mission into what the code takes.
pub fn Mission.window(self) -> Span { span(@window_start, @window_end()) }

pub fn Mission.readings(self) -> List<Reading> {
  var readings = List<Reading>(), start = first_second
  for noise in @noise {
    if noise.level is some(level) {
      readings.push(reading(start, start + noise.length, Amplitude(level)))
    }

    start += noise.length
  }

  readings
}

pub fn Outage.span(self) -> Span { span(@start, @start + @length) }

pub fn Quake.detection(self) -> Detection {
  detection = quake(@second, Amplitude(@strength))
  if @is_retracted { retracted(detection) } else { detection }
}

pub fn Look.search(self) -> Search {
  standing = search(@start, @start + @length, Amplitude(@min_strength))
  if @is_retracted { retracted_search(standing) } else { standing }
}

// A band from each of the floors.
pub fn bands_with(own_ratios: [OwnRatio?; 3]) -> List<Band> {
  List.filled_by(floors.size, band => Band {
    name: "from{floors[band]}",
    min_strength: Amplitude(floors[band]),
    signal_to_noise: own_ratios[band].map(own => Ratio(own)),
  })
}

// If the lead's ratios are refused, every band follows the shared one.
pub fn Mission.scale(self) -> Scale {
  bands = bands_with(if @has_refused_ratios() { [none; 3] } else { @wanted_ratios })
  BandSetting { signal_to_noise: Ratio(shared_ratio), bands }
}

pub fn Mission.calendar(self) -> Calendar {
  Calendar {
    day_seconds: calendar.DaySeconds(24 * @hour_seconds),
    midnight: at(@midnight),
    year_start: at(@year_start),
    seasons: [Season { name: "short", days: 0.25 }, Season { name: "long", days: 0.5 }],
  }
}
