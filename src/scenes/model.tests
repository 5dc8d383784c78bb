// Generated missions are posted to the server, and its answers are compared with the model's.
import json { Json }
import server/scenarios
import ../groups { Split }
import ../helpers { at }
import ../main { with_server }
import ../missions { Few, Mission, floors }
import ../spans { Span }
import ./replies { SentGroup, SentRate, SentReport }
import ./requests { enroll }
import ./samples { post_mission }

with scenarios

fn expected_rates(mission: Mission, is_in_group: fn(Int) -> Bool) -> List<SentRate> {
  List.filled_by(floors.size, band => {
    tally = mission.expected(band, is_in_group)
    seconds = F64(tally.listening_micros / 1_000_000)
    SentRate {
      band: "from{floors[band]}",
      min_strength: F64(floors[band]),
      listening_seconds: seconds,
      unsearched_seconds: F64(tally.unsearched_micros / 1_000_000),
      quakes: tally.quakes,
      left_out: tally.left_out,
      quakes_per_hour: if seconds == 0.0 { none } else { F64(tally.quakes * 3600) / seconds },
    }
  })
}

fn expected_groups(mission: Mission, split: Split) -> List<SentGroup> {
  seasons: List<Text?> = if split is :hour { [none] } else { ["short", "long"] }
  hours: List<Int?> = if split is :season { [none] } else { List.filled_by(24, n => some(n)) }
  seasons.flat_map(season => hours.map(local_hour => SentGroup {
    season,
    hour: local_hour,
    bands: expected_rates(
      mission,
      second => mission.label_at(second, split) == (season, local_hour),
    ),
  }))
}

const band_lists = ["intervals", "unsearched"]

fn is_in_list(mission: Mission, list: Str, band: Int, second: Int) -> Bool {
  if list == "intervals" {
    mission.is_listening(band, second)
  } else {
    mission.is_unsearched(band, second)
  }
}

fn expected_intervals(mission: Mission, list: Str, band: Int) -> List<Span> {
  var intervals = List<Span>()
  for second in mission.window_start..mission.window_end() {
    if not is_in_list(mission, list, band, second) { continue }
    if second > mission.window_start and is_in_list(mission, list, band, second - 1) {
      intervals[intervals.size - 1].end = at(second + 1)
    } else {
      intervals.push(helpers.span(second, second + 1))
    }
  }

  intervals
}

test "every field that a guest is sent agrees with the model" (planned: Mission) {
  set_time_limit(120s)
  with_server(() => {
    (mission, guest) = (post_mission(planned), enroll("gil", "guest"))
    window = "from={mission.window().start}&to={mission.window().end}"
    (total, below_bands) = (expected_rates(mission, _ => true), mission.below_bands())
    expect json.decode_strict<SentReport>(guest.get("/rates?{window}").body)
      == SentReport { searched_only: mission.searched_only, total, below_bands, groups: [] }
    for split in Split.all {
      expect json.decode_strict<SentReport>(guest.get("/rates?{window}&by={split.name}").body)
        == SentReport {
          searched_only: mission.searched_only,
          total,
          below_bands,
          groups: expected_groups(mission, split),
        }
    }

    for band, floor in floors {
      for list in band_lists {
        expect guest.get("/bands/from{floor}/{list}?{window}").json_at("items")
          == json.encode(expected_intervals(mission, list, band))
      }
    }
  })
}

data SentIntervals is Json { items: List<Span>, next_from: Moment? }

test "paging gives each of the model's intervals once, and whole" (planned: Mission, limit: Few) {
  set_time_limit(120s)
  with_server(() => {
    (mission, guest) = (post_mission(planned), enroll("gil", "guest"))
    for band, floor in floors {
      for list in band_lists {
        var found = List<Span>(), next_from: Moment? = mission.window().start
        while next_from is some(from) {
          query = "from={from}&to={mission.window().end}&limit={limit}"
          reply = guest.get("/bands/from{floor}/{list}?{query}")
          page = json.decode_strict<SentIntervals>(reply.body)
          found += page.items
          next_from = page.next_from
        }

        expect found == expected_intervals(mission, list, band)
      }
    }
  })
}
