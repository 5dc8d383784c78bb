// The local time of day and the season, from the lead's day length.
part proofs/calendar

import json { Json }
import ./names { Name }

pub const hours_per_day = 24
const max_seasons = 24

// The longest solar day of any planet is Mercury's, at about 15 million seconds.
pub type DaySeconds = Decimal(6) where 1 <= it <= 50_000_000

// In local days. A whole year on Neptune has about 90,000.
pub type SeasonDays = Decimal(3) where 0.1 <= it <= 100_000

pub data Season is Json { name: Name, days: SeasonDays }

// `midnight` is any local midnight at the lander, and `year_start` is any moment at which the first
// season begins. Days and years repeat both before and after those.
pub data Calendar {
  day_seconds: DaySeconds,
  midnight: Moment,
  year_start: Moment,
  seasons: List<Season>,
}
  where 1 <= seasons.size <= max_seasons, "must have 1 to 24 seasons",
    every j in 0..seasons.size {
      every i in 0..j { seasons[i].name != seasons[j].name }
    }, "seasons must have different names"

pub Calendar is Json

// Which hour, season or group a moment is in, and how long that goes on for.
pub data Position { index: Size, micros_left: Int } where micros_left > 0

// Whether the position goes on until this moment, given the one that it was found at.
pub spec fn Position.lasts(self, found_at: Moment, moment: Moment) -> Bool {
  found_at.micros() <= moment.micros() < found_at.micros() + @micros_left
}

// A local hour is a 24th of the local day, and hour 0 begins at midnight.
pub spec fn Calendar.is_in_hour(self, hour: Int, moment: Moment) -> Bool {
  day = @day_seconds.units
  hour * day <= (moment.micros() - @midnight.micros()).floor_mod(day) * 24 < (hour + 1) * day
}

// How many nanoseconds into a year this season begins. The year ends where one more would begin.
spec fn Calendar.season_start(self, season: Int) -> Int {
  @seasons.first_items(season).sum(each => each.days.units) * @day_seconds.units
}

// How many nanoseconds it has been since a year began.
spec fn Calendar.into_year(self, moment: Moment) -> Int {
  ((moment.micros() - @year_start.micros()) * 1000).floor_mod(@season_start(@seasons.size))
}

// The seasons follow one another from `year_start`, each for its own number of local days.
pub spec fn Calendar.is_in_season(self, season: Int, moment: Moment) -> Bool {
  0 <= season < @seasons.size
    and @season_start(season) <= @into_year(moment) < @season_start(season + 1)
}

// Whether a moment is in the season of this name and in this hour. None stands for all of them.
pub spec fn Calendar.fits_label(self, season: Name?, hour: Int?, moment: Moment) -> Bool {
  (season is none or any i, each in @seasons { season == each.name and @is_in_season(i, moment) })
    and (hour is none or (hour is some(number) and @is_in_hour(number, moment)))
}

pub fn Calendar.hour_at(self, moment: Moment) -> Position {
  claim result.index < hours_per_day
  claim result.index * @day_seconds.units
    <= (moment.micros() - @midnight.micros()).floor_mod(@day_seconds.units) * hours_per_day
    < (result.index + 1) * @day_seconds.units
  claim every later: Moment {
    if result.lasts(moment, later) {
      every hour in 0..24 { @is_in_hour(hour, later) == (hour == result.index) }
    }
  }

  day = @day_seconds.units
  into_day = (moment.micros() - @midnight.micros()).floor_mod(day)
  hour = into_day * hours_per_day / day
  hour_end = ((hour + 1) * day).ceil_div(hours_per_day)
  Position { index: hour, micros_left: hour_end - into_day }
}

// This works in nanoseconds, because a thousandth of a day is a whole number of them. So the
// seasons don't drift through rounding.
pub fn Calendar.season_at(self, moment: Moment) -> Position {
  claim never panics
  claim result.index < @seasons.size
  claim every later: Moment {
    if result.lasts(moment, later) {
      every season in 0..@seasons.size { @is_in_season(season, later) == (season == result.index) }
    }
  }

  nanos_per_unit = i128(@day_seconds.units)
  year = @seasons.sum(season => season.days.units) * nanos_per_unit
  elapsed = i128(moment.micros() - @year_start.micros()) * 1000
  var into_season = elapsed.floor_mod(year)
  for index, season in @seasons {
    invariant 0 <= into_season == @into_year(moment) - @season_start(index)

    length = season.days.units * nanos_per_unit
    if into_season < length {
      proof season_lasts(self, index, moment, length - into_season)
      return Position { index, micros_left: Int((length - into_season + 999) / 1000) }
    }

    into_season -= length
  }

  panic("the seasons add up to the year")
}
