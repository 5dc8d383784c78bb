// The groups that rates are compared across: seasons, local hours or each hour of each season.
import ./calendar { Calendar, Position, hours_per_day }
import ./names { Name }

pub type Split = season | hour | season_and_hour

pub data Grouping { calendar: Calendar, split: Split }

pub fn Grouping.size(self) -> Size {
  match @split {
    :season => @calendar.seasons.size
    :hour => hours_per_day
    :season_and_hour => @calendar.seasons.size * hours_per_day
  }
}

pub spec fn Grouping.is_in_group(self, group: Int, moment: Moment) -> Bool {
  match @split {
    :season => @calendar.is_in_season(group, moment)
    :hour => @calendar.is_in_hour(group, moment)
    :season_and_hour =>
      @calendar.is_in_season(group / 24, moment) and @calendar.is_in_hour(group % 24, moment)
  }
}

pub fn Grouping.group_at(self, moment: Moment) -> Position {
  claim result.index < @size()
  claim every later: Moment {
    if result.lasts(moment, later) {
      every group in 0..@size() { @is_in_group(group, later) == (group == result.index) }
    }
  }

  match @split {
    :season => @calendar.season_at(moment)
    :hour => @calendar.hour_at(moment)
    :season_and_hour => {
      (season, hour) = (@calendar.season_at(moment), @calendar.hour_at(moment))
      Position {
        index: season.index * hours_per_day + hour.index,
        micros_left: min(season.micros_left, hour.micros_left),
      }
    }
  }
}

// Whether this season and hour name just the time that's in the group.
pub spec fn Grouping.has_label(self, group: Int, season: Name?, hour: Int?) -> Bool {
  (season is none) == (@split is :hour)
    and (hour is none) == (@split is :season)
    and every moment: Moment {
      @is_in_group(group, moment) == @calendar.fits_label(season, hour, moment)
    }
}

// A group's season and local hour, whichever of them it has.
pub fn Grouping.label(self, group: Size) -> (Name?, Int?) {
  require group < @size()
  claim @has_label(group, result.0, result.1)

  match @split {
    :season => (@calendar.seasons[group].name, none)
    :hour => (none, group)
    :season_and_hour => (@calendar.seasons[group / hours_per_day].name, group % hours_per_day)
  }
}

// The time that one figure of a report is about.
pub spec type Scope = total | group(Grouping, Int)

pub spec fn Scope.has(self, moment: Moment) -> Bool {
  match self {
    :total => true
    :group(grouping, group) => grouping.is_in_group(group, moment)
  }
}
