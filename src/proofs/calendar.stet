// The lemmas that only the proofs in calendar.stet use.
part of calendar

proof fn season_lasts(calendar: Calendar, season: Int, moment: Moment, nanos_left: Int) {
  require calendar.is_in_season(season, moment)
  require nanos_left == calendar.season_start(season + 1) - calendar.into_year(moment)
  claim every later: Moment {
    if 0 <= (later.micros() - moment.micros()) * 1000 < nanos_left {
      every other in 0..calendar.seasons.size {
        calendar.is_in_season(other, later) == (other == season)
      }
    }
  } by {
    seasons_are_in_order(calendar)
    remainder_moves(
      (moment.micros() - calendar.year_start.micros()) * 1000,
      (later.micros() - moment.micros()) * 1000,
      calendar.season_start(calendar.seasons.size),
    )
  }
}

proof fn seasons_are_in_order(calendar: Calendar) {
  claim every j in 0..=calendar.seasons.size {
    every i in 0..=j { 0 <= calendar.season_start(i) <= calendar.season_start(j) }
  }
}

proof fn remainder_moves(n: Int, step: Int, divisor: Int) {
  claim if divisor > 0 and step >= 0 and n.floor_mod(divisor) + step < divisor {
    (n + step).floor_mod(divisor) == n.floor_mod(divisor) + step
  }
}
