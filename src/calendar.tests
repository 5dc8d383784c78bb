import ./helpers { at }

const mars = Calendar {
  day_seconds: 88_775.244,
  midnight: at(1000),
  year_start: at(5000),
  seasons: [Season { name: "clear", days: 371.9 }, Season { name: "dusty", days: 296.7 }],
}

const sol = 88_775_244ms
const year = 59_355_128_138_400us  // 668.6 sols

test "a local hour is a 24th of the lead's day, before midnight as well as after" {
  for sols in [-100_000, -1, 0, 1, 100_000] {
    midnight = mars.midnight + sol * sols
    expect mars.hour_at(midnight) == Position { index: 0, micros_left: 3_698_968_500 }
    expect mars.hour_at(midnight - 1us) == Position { index: 23, micros_left: 1 }
    expect mars.hour_at(midnight + 1h).index == 0
    expect mars.hour_at(midnight + sol / 2).index == 12
  }
}

test "an hour that ends between two microseconds keeps the earlier one" {
  quick = Calendar { ..mars, day_seconds: 1 }
  expect quick.hour_at(quick.midnight + 41_666us) == Position { index: 0, micros_left: 1 }
  expect quick.hour_at(quick.midnight + 41_667us).index == 1
}

test "seasons have their own lengths, and repeat every year" {
  for years in [-500, -1, 0, 1, 500] {
    new_year = mars.year_start + year * years
    dusty_start = new_year + sol * 3719 / 10
    expect mars.season_at(new_year - 1us) == Position { index: 1, micros_left: 1 }
    expect mars.season_at(new_year).index == 0
    expect mars.season_at(dusty_start - 1us) == Position { index: 0, micros_left: 1 }
    expect mars.season_at(dusty_start).index == 1
  }
}

test "an hour or a season lasts for just as long as it says" (calendar: Calendar, seconds: i32) {
  moment = at(seconds)
  hour = calendar.hour_at(moment)
  hour_end = moment + 1us * hour.micros_left
  expect calendar.hour_at(hour_end - 1us) == Position { index: hour.index, micros_left: 1 }
  expect calendar.hour_at(hour_end).index == (hour.index + 1) % 24

  season = calendar.season_at(moment)
  season_end = Moment.checked_from_micros(moment.micros() + season.micros_left) else return
  expect calendar.season_at(season_end - 1us) == Position { index: season.index, micros_left: 1 }
  expect calendar.season_at(season_end).index == (season.index + 1) % calendar.seasons.size
}
