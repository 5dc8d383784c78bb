// These tests run the real server on a simulated network, disk and clock.
import json { Json }
import sim
import server/scenarios { Reply, TestClient, kill, start }
import ./groups { Split }
import ./helpers { at }
import ./missions { Few, Mission, OwnRatio, floors }
import ./spans { Span }
import ./scenes/queries { names_taken }
import ./scenes/replies {
  SentGroup, SentRate, SentReport, figures, has_hours, pages_of, refusal, sent_report,
}
import ./scenes/requests {
  detect, detection_body, enroll, hour, large, lead, lead_token, noise, period, post_noise,
  post_outages, post_search, remove_noise, retract, set_bands, set_calendar, set_counting, small,
  with_ratio, with_token,
}
import ./scenes/samples {
  Team, calm_then_windy, detect_faint_quakes, five_calm_hours, post_mission, rising_noise, set_up,
}

with scenarios

pub fn with_server(scene: fn()) {
  scenarios.run(main, settings: ["LEAD_TOKEN={lead_token}"], scene)
}

test "the lead sets the bands, which have to be distinct and in order" {
  with_server(() => {
    guest = enroll("gil", "guest")
    expect guest.get("/bands").status() == 404
    expect set_bands([small, large]).status() == 200

    expect set_bands([]).status() == 400
    expect set_bands([large, small]).contains("from weakest to strongest")
    expect set_bands([small, `{"name":"twin","min_strength":2}`]).status() == 400
    expect set_bands([small, `{"name":"small","min_strength":3}`]).contains("different names")
    expect set_bands([small], ratio: "0").status() == 400
    expect guest.get("/bands").text_at("bands.1.name") == "large"
  })
}

test "a guest pages through a band's listening intervals" {
  with_server(() => {
    (pipeline, guest) = (enroll("pipeline", "pipeline"), enroll("gil", "guest"))
    _ = set_bands([small, large])
    _ = post_noise(pipeline, [noise(0, 4, 1), noise(4, 6, 10), noise(6, 9, 11)])
    _ = post_outages(pipeline, [period(-5, 1), period(2, 3)])

    first = guest.get("/bands/large/intervals?limit=1")
    expect first.json_at("items") == "[{period(1, 2)}]"
    rest = guest.get("/bands/large/intervals?from={first.text_at("next_from")}")
    expect rest.body == "\{\"items\":[{period(3, 6)}],\"next_from\":null}"
    expect guest.get("/bands/medium/intervals").status() == 404
  })
}

test "a windy afternoon and an outage add neither time nor quakes" {
  with_server(() => {
    (pipeline, ann) = (enroll("pipeline", "pipeline"), enroll("ann", "researcher"))
    guest = enroll("gil", "guest")
    expect guest.get("/rates").text_at("error") == "no_bands"
    _ = set_bands([small, large])
    _ = post_noise(pipeline, [noise(0, 6, 1), noise(6, 12, 10)])
    _ = detect(ann, "tiny", 0, 1)
    _ = detect(ann, "calm", 1, 2)
    _ = detect(ann, "glitch", 2, 50)
    _ = detect(ann, "lucky", 6, 19)
    _ = detect(ann, "loud", 7, 20)
    _ = detect(ann, "unmeasured", 12, 50)
    expect figures()[1] == (43_200, 43_200, 2, 1, 1.0 / 6.0)

    // An outage that's posted late still takes effect.
    _ = post_outages(pipeline, [period(2, 4)])
    expect figures() == [(14_400, 14_400, 1, 1, 0.25), (36_000, 36_000, 1, 2, 0.1)]

    // No listening is an unknown rate, and listening without a quake is a rate of zero.
    expect figures("from={hour(8)}&to={hour(10)}") == [(0, 0, 0, 0, none), (7200, 7200, 0, 0, 0)]
  })
}

test "the lead sets the day length and the seasons" {
  with_server(() => {
    guest = enroll("gil", "guest")
    expect guest.get("/calendar").status() == 404
    expect set_calendar(88_775).status() == 200

    expect set_calendar(0).status() == 400
    expect set_calendar(60, "[]").status() == 400
    expect set_calendar(60, `[{"name":"a","days":0}]`).status() == 400
    expect set_calendar(60, `[{"name":"a","days":1},{"name":"a","days":1}]`).status() == 400
    expect guest.get("/calendar").json_at("day_seconds") == "88775.000000"
  })
}

test "a guest compares rates by season and by local hour" {
  with_server(() => {
    (pipeline, ann) = (enroll("pipeline", "pipeline"), enroll("ann", "researcher"))
    guest = enroll("gil", "guest")
    _ = set_bands([small, large])
    _ = post_noise(pipeline, [noise(0, 24, 1), noise(24, 48, 10), noise(48, 51, 1)])
    for at_hour in [2, 3, 30, 50] { _ = detect(ann, "q{at_hour}", at_hour, 5) }
    expect guest.get("/rates?by=hour").text_at("error") == "no_calendar"
    expect guest.get("/rates?by=month").status() == 400

    _ = set_calendar(48 * 3600)
    seasons = guest.get("/rates?by=season")
    expect seasons.int_at("groups.size") == 2 and seasons.text_at("groups.1.season") == "dusty"
    expect figures("by=season", group: 0)[0] == (86_400, 86_400, 2, 1, 1.0 / 12.0)
    expect figures("by=season", group: 1)[0] == (10_800, 10_800, 1, 0, 1.0 / 3.0)

    hours = guest.get("/rates?by=hour")
    expect hours.int_at("groups.size") == 24 and hours.int_at("groups.15.hour") == 15
    expect figures("by=hour", group: 1)[0] == (10_800, 10_800, 3, 0, 1)
    expect figures("by=hour", group: 15)[0] == (0, 0, 0, 1, none)
    expect figures("by=hour", group: 15)[1] == (7200, 7200, 0, 0, 0)

    both = guest.get("/rates?by=season_and_hour")
    expect both.text_at("groups.25.season") == "dusty" and both.int_at("groups.25.hour") == 1
    expect figures("by=season_and_hour", group: 25)[0] == (3600, 3600, 1, 0, 1)

    // A new day length applies to the data that's already there.
    _ = set_calendar(24 * 3600)
    expect figures("by=hour", group: 2)[0] == (7200, 7200, 2, 0, 1)
  })
}

test "a split over too many local days is refused, and a shorter window isn't" {
  with_server(() => {
    pipeline = enroll("pipeline", "pipeline")
    _ = (set_bands([small]), set_calendar(1), post_noise(pipeline, [noise(0, 100, 1)]))
    expect pipeline.get("/rates?by=hour").text_at("error") == "too_many_days"
    expect pipeline.get("/rates?by=hour&to={hour(1)}").status() == 200
    expect pipeline.get("/rates").status() == 200
  })
}

test "a window with no ends has everything, even a time that an offset puts before year 0" {
  with_server(() => {
    (pipeline, ann) = (enroll("pipeline", "pipeline"), enroll("ann", "researcher"))
    _ = (set_bands([small]), set_calendar(88_775))
    _ = post_noise(pipeline, [
      `{"start":"0000-01-01T00:00:00+02:00","end":"0000-01-01T00:00:00Z","level":1}`,
    ])
    _ = ann.post("/detections", detection_body("a", "0000-01-01T00:00:00+01:00", 5))
    expect figures("by=season_and_hour")[0] == (7200, 7200, 1, 0, 0.5)
  })
}

test "paging gives each reading in the window once" {
  with_server(() => {
    pipeline = enroll("pipeline", "pipeline")
    _ = post_noise(pipeline, List.filled_by(7, i => noise(2 * i, 2 * i + 2, 1)))
    expect pages_of(pipeline, "/noise?from={hour(3)}&to={hour(12)}&limit=2", "start")
      == ["{hour(2)} {hour(4)}", "{hour(6)} {hour(8)}", hour(10)]
  })
}

test "paging gives each outage in the window once, even if some start together" {
  with_server(() => {
    pipeline = enroll("pipeline", "pipeline")
    outside = [period(0, 3), period(1, 2), period(12, 13)]
    inside = [period(0, 4), period(0, 20), period(5, 6), period(5, 7), period(5, 8)]
    _ = (post_outages(pipeline, outside), post_outages(pipeline, inside))
    expect pages_of(pipeline, "/outages?from={hour(3)}&to={hour(12)}&limit=2", "end")
      == ["{hour(4)} {hour(20)}", "{hour(6)} {hour(7)}", hour(8)]
  })
}

test "paging gives each detection in the window once, even if two have one time" {
  with_server(() => {
    ann = enroll("ann", "researcher")
    _ = (
      detect(ann, "wrong", 4, 50),
      retract(ann, :detections, "wrong"),
      detect(ann, "fixed", 4, 5),
    )
    for at_hour in [2, 3, 10, 11, 12] { _ = detect(ann, "q{at_hour}", at_hour, 5) }
    expect pages_of(ann, "/detections?from={hour(3)}&to={hour(12)}&limit=2", "name")
      == ["q3 fixed", "wrong q10", "q11"]
  })
}

test "a band's intervals are cut at both ends of the window" {
  with_server(() => {
    pipeline = enroll("pipeline", "pipeline")
    _ = (
      set_bands([small]),
      post_noise(pipeline, [noise(0, 4, 1), noise(5, 8, 1), noise(9, 12, 1)]),
    )
    expect pipeline.get("/bands/small/intervals?from={hour(1)}&to={hour(7)}&limit=2").body
      == "\{\"items\":[{period(1, 4)},{period(5, 7)}],\"next_from\":null}"
    expect pipeline.get("/bands/small/intervals?from={hour(7)}&to={hour(1)}").status() == 400
  })
}

test "a split is refused from exactly 200,000 local days of recorded time" {
  set_time_limit(120s)
  with_server(() => {
    pipeline = enroll("pipeline", "pipeline")
    _ = (set_bands([small]), set_calendar(36, `[{"name":"all","days":100000}]`))
    readings = [noise(0, 700, 1), noise(700, 1400, 1), noise(1400, 2001, 1)]
    _ = (post_noise(pipeline, readings), post_outages(pipeline, [period(5, 6)]))
    expect pipeline.get("/rates?by=season").text_at("error") == "too_many_days"
    expect pipeline.get("/rates?by=season&from=2026-01-01T00:00:00.000001Z").status() == 200
  })
}

test "the server won't start without a lead's token of 16 bytes" {
  scenarios.run(main, autostart: false, () => {
    for setting in ["", "LEAD_TOKEN=123456789012345"] {
      refused = scenarios.run_command(setting)
      expect refused.exit_code == 2 and refused.stderr.contains("LEAD_TOKEN")
    }

    start(["LEAD_TOKEN=1234567890123456"])
    expect with_token("lead", "1234567890123456").get("/keys").status() == 200
    expect with_token("eve", "123456789012345").get("/keys").status() == 401
  })
}

fn expected_rates(mission: Mission, is_in_group: fn(Int) -> Bool) -> List<SentRate> {
  List.filled_by(floors.size, band => {
    tally = mission.expected(band, is_in_group)
    seconds = F64(tally.listening_micros / 1_000_000)
    SentRate {
      band: "from{floors[band]}",
      min_strength: F64(floors[band]),
      listening_seconds: seconds,
      unsearched_seconds: F64(tally.unsearched_micros / 1_000_000),
      quakes: tally.quakes,
      left_out: tally.left_out,
      quakes_per_hour: if seconds == 0.0 { none } else { F64(tally.quakes * 3600) / seconds },
    }
  })
}

fn expected_groups(mission: Mission, split: Split) -> List<SentGroup> {
  seasons: List<Text?> = if split is :hour { [none] } else { ["short", "long"] }
  hours: List<Int?> = if split is :season { [none] } else { List.filled_by(24, n => some(n)) }
  seasons.flat_map(season => hours.map(local_hour => SentGroup {
    season,
    hour: local_hour,
    bands: expected_rates(
      mission,
      second => mission.label_at(second, split) == (season, local_hour),
    ),
  }))
}

const band_lists = ["intervals", "unsearched"]

fn is_in_list(mission: Mission, list: Str, band: Int, second: Int) -> Bool {
  if list == "intervals" {
    mission.is_listening(band, second)
  } else {
    mission.is_unsearched(band, second)
  }
}

fn expected_intervals(mission: Mission, list: Str, band: Int) -> List<Span> {
  var intervals = List<Span>()
  for second in mission.window_start..mission.window_end() {
    if not is_in_list(mission, list, band, second) { continue }
    if second > mission.window_start and is_in_list(mission, list, band, second - 1) {
      intervals[intervals.size - 1].end = at(second + 1)
    } else {
      intervals.push(helpers.span(second, second + 1))
    }
  }

  intervals
}

test "every field that a guest is sent agrees with the model" (planned: Mission) {
  set_time_limit(120s)
  with_server(() => {
    (mission, guest) = (post_mission(planned), enroll("gil", "guest"))
    window = "from={mission.window().start}&to={mission.window().end}"
    (total, below_bands) = (expected_rates(mission, _ => true), mission.below_bands())
    expect json.decode_strict<SentReport>(guest.get("/rates?{window}").body)
      == SentReport { searched_only: mission.searched_only, total, below_bands, groups: [] }
    for split in Split.all {
      expect json.decode_strict<SentReport>(guest.get("/rates?{window}&by={split.name}").body)
        == SentReport {
          searched_only: mission.searched_only,
          total,
          below_bands,
          groups: expected_groups(mission, split),
        }
    }

    for band, floor in floors {
      for list in band_lists {
        expect guest.get("/bands/from{floor}/{list}?{window}").json_at("items")
          == json.encode(expected_intervals(mission, list, band))
      }
    }
  })
}

data SentIntervals is Json { items: List<Span>, next_from: Moment? }

test "paging gives each of the model's intervals once, and whole" (planned: Mission, limit: Few) {
  set_time_limit(120s)
  with_server(() => {
    (mission, guest) = (post_mission(planned), enroll("gil", "guest"))
    for band, floor in floors {
      for list in band_lists {
        var found = List<Span>(), next_from: Moment? = mission.window().start
        while next_from is some(from) {
          query = "from={from}&to={mission.window().end}&limit={limit}"
          reply = guest.get("/bands/from{floor}/{list}?{query}")
          page = json.decode_strict<SentIntervals>(reply.body)
          found += page.items
          next_from = page.next_from
        }

        expect found == expected_intervals(mission, list, band)
      }
    }
  })
}

// Earlier releases saved these. The first has `ten_calm_hours` and a reading from 1970 up to them,
// the second has `calm_then_windy`, and the third has `rising_noise`.
pub const saved_before_length_limit = embed "../test/saved_before_length_limit/"
pub const saved_before_searches = embed "../test/saved_before_searches/"
pub const saved_before_own_ratios = embed "../test/saved_before_own_ratios/"

pub fn with_saved_data(files: [(Str, [u8])], scene: fn()) {
  scenarios.run(main, autostart: false, () => {
    for (name, contents) in files { scenarios.write_file("data/{name}", contents) }
    start(["LEAD_TOKEN={lead_token}"])
    scene()
  })
}

test "paging gives each search in the window once, by start and then name" {
  with_server(() => {
    ann = enroll("ann", "researcher")
    outside = [("ended", 0, 3), ("short", 1, 2), ("later", 12, 13)]
    inside = [("z", 5, 6), ("x", 5, 8), ("y", 5, 7), ("long", -700, 20), ("a", 11, 14)]
    for (name, start, end) in outside { _ = post_search(ann, name, start, end, 2) }
    for (name, start, end) in inside { _ = post_search(ann, name, start, end, 2) }
    expect pages_of(ann, "/searches?from={hour(3)}&to={hour(12)}&limit=2", "name")
      == ["long x", "y z", "a"]
  })
}

// `figures` reads the numbers' values, so this is where their written form is checked.
test "every role is sent seconds to six places, a rate in full, and null for an unknown one" {
  with_server(() => {
    Team { pipeline, ann, guest, .. } = set_up(calm_then_windy)
    for reader in [lead(), pipeline, ann, guest] {
      windy = reader.get("/rates?from={hour(7)}")
      expect windy.json_at("total.0")
        == `{"band":"small","min_strength":2.000000,"listening_seconds":0.000000,`
          + `"unsearched_seconds":0.000000,"quakes":0,"left_out":0,"quakes_per_hour":null}`
      expect windy.json_at("total.1")
        == `{"band":"large","min_strength":20.000000,"listening_seconds":10800.000000,`
          + `"unsearched_seconds":10800.000000,"quakes":1,"left_out":0,`
          + `"quakes_per_hour":0.3333333333333333}`

      hours = reader.get("/rates?by=hour")
      for local_hour, rate in ["1", "null", "0", "1"] {
        expect hours.json_at("groups.{local_hour}.bands.0.quakes_per_hour") == rate
      }
    }
  })
}

test "a search takes its time out of what's unsearched, for the bands that it reaches down to" {
  with_server(() => {
    Team { ann, bo, .. } = set_up(calm_then_windy)
    expect figures() == [(18_000, 18_000, 3, 0, 0.6), (32_400, 32_400, 2, 0, 2.0 / 9.0)]
    _ = (post_search(ann, "a", 0, 4, 2), post_search(bo, "b", 3, 9, 20))
    expect figures() == [(18_000, 7200, 3, 0, 0.6), (32_400, 3600, 2, 0, 2.0 / 9.0)]
  })
}

test "a window has the searches that began up to 31 days before it" {
  with_server(() => {
    ann = set_up(calm_then_windy).ann
    _ = post_search(ann, "month", 10 - 31 * 24, 10, 2)
    expect figures("from=2026-01-01T09:59:59.999999Z")
      == [(0, 0, 0, 0, none), (0.000001, 0, 0, 0, 0)]
  })
}

test "a guest pages through what's still to be searched" {
  with_server(() => {
    Team { ann, bo, guest, .. } = set_up(calm_then_windy)
    first = guest.get("/bands/small/unsearched?limit=1")
    expect first.json_at("items") == "[{period(0, 1)}]" and first.text_at("next_from") == hour(2)
    expect has_hours("/bands/small/unsearched?limit=1&from={hour(2)}", [(2, 6)])
    expect has_hours("/bands/large/unsearched?from={hour(5)}&to={hour(7)}", [(5, 7)])
    expect guest.get("/bands/huge/unsearched").status() == 404
    expect guest.get("/bands/small/unsearched?from={hour(7)}&to={hour(1)}").status() == 400

    _ = (post_search(ann, "a", 0, 4, 2), post_search(bo, "b", 3, 9, 20))
    expect has_hours("/bands/small/unsearched", [(4, 6)])
    expect has_hours("/bands/large/unsearched", [(9, 10)])
    expect has_hours("/bands/large/intervals", [(0, 1), (2, 10)])
  })
}

fn expect_switch_to_leave_out_everything() {
  expect lead().get("/counting").body == `{"searched_only":false}`
  expect not sent_report().searched_only
  expect figures() == [(18_000, 18_000, 3, 0, 0.6), (32_400, 32_400, 2, 0, 2.0 / 9.0)]

  switched = set_counting(true)
  expect switched.status() == 200 and switched.body == `{"searched_only":true}`
  expect enroll("visitor", "guest").get("/counting").body == switched.body
  expect sent_report().searched_only
  expect figures() == [(0, 18_000, 0, 3, none), (0, 32_400, 0, 2, none)]
}

test "with the switch on and no searches, nothing counts" {
  with_server(() => {
    _ = set_up(calm_then_windy)
    expect_switch_to_leave_out_everything()
  })
}

test "the switch starts off in data that was saved before there was one" {
  with_saved_data(saved_before_searches, expect_switch_to_leave_out_everything)
}

test "only the lead sets the switch, and has to say which way" {
  with_server(() => {
    Team { pipeline, ann, guest, .. } = set_up(calm_then_windy)
    for other in [pipeline, ann, guest] {
      expect other.put("/counting", `{"searched_only":true}`).status() == 403
    }

    expect not sent_report().searched_only
    _ = set_counting(true)
    for body in ["\{}", `{"searched_only":null}`, `{"searched_only":"false"}`] {
      expect lead().put("/counting", body).status() == 400
    }

    expect sent_report().searched_only
  })
}

test "with the switch on, a search makes its time and quakes count, and a restart keeps both" {
  with_server(() => {
    ann = set_up(calm_then_windy).ann
    _ = (set_counting(true), post_search(ann, "a", 0, 4, 2))
    for _ in 0..2 {
      expect figures() == [(10_800, 7200, 2, 1, 2.0 / 3.0), (10_800, 21_600, 0, 2, 0)]
      kill()
      start([])
    }
  })
}

// The morning with the switch on, Ann's search for every band and Bo's for large quakes.
fn set_up_two_searches() -> TestClient {
  Team { ann, bo, .. } = set_up(calm_then_windy)
  _ = (set_counting(true), post_search(ann, "a", 0, 4, 2), post_search(bo, "b", 3, 9, 20))
  ann
}

test "a look for large quakes does nothing for small ones, and the switch changes no unsearched time" {
  with_server(() => {
    _ = set_up_two_searches()
    expect figures() == [(10_800, 7200, 2, 1, 2.0 / 3.0), (28_800, 3600, 2, 0, 0.25)]
    for (searched_only, last_hour) in [(true, 9), (false, 10)] {
      _ = set_counting(searched_only)
      expect has_hours("/bands/large/intervals", [(0, 1), (2, last_hour)])
      expect has_hours("/bands/large/unsearched", [(9, 10)])
      expect has_hours("/bands/small/unsearched", [(4, 6)])
    }

    expect figures() == [(18_000, 7200, 3, 0, 0.6), (32_400, 3600, 2, 0, 2.0 / 9.0)]
  })
}

test "groups follow the searches, and so do new bands" {
  with_server(() => {
    _ = set_up_two_searches()
    expect figures("by=season", group: 0) == [(7200, 0, 1, 0, 0.5), (7200, 0, 0, 0, 0)]
    expect figures("by=season", group: 1)
      == [(3600, 7200, 1, 1, 1), (21_600, 3600, 2, 0, 1.0 / 3.0)]
    expect figures("by=hour", group: 5) == [(0, 3600, 0, 1, none), (3600, 0, 0, 0, 0)]

    _ = set_bands([small, `{"name":"large","min_strength":19.999999}`])
    expect figures()[1] == (10_800, 21_600, 0, 2, 0)
  })
}

test "a retracted search's time stops counting, unless another search has it" {
  with_server(() => {
    expect retract(set_up_two_searches(), :searches, "a").status() == 200
    expect figures() == [(0, 18_000, 0, 3, none), (21_600, 10_800, 2, 0, 1.0 / 3.0)]
  })
}

test "a search vouches for noise that's posted later, and for an outage that's removed" {
  with_server(() => {
    Team { pipeline, ann, .. } = set_up(calm_then_windy)
    _ = (set_counting(true), post_search(ann, "a", 0, 4, 2))
    before = sent_report("by=season_and_hour")
    expect post_search(ann, "c", 10, 12, 0).status() == 201
    expect sent_report("by=season_and_hour") == before
    _ = post_noise(pipeline, [noise(10, 11, 0.5)])
    expect figures()[0] == (14_400, 7200, 2, 1, 0.5)
    _ = pipeline.delete("/outages?start={hour(1)}&end={hour(2)}")
    expect figures()[0] == (18_000, 7200, 2, 1, 0.4)
  })
}

const sent_small = `{"name":"small","min_strength":2.000000}`
const sent_large = `{"name":"large","min_strength":20.000000}`

fn expect_just_the_shared_ratio() {
  expect lead().get("/bands").body
    == "\{\"signal_to_noise\":2.000,\"bands\":[{sent_small},{sent_large}]}"
  expect figures() == [(3600, 3600, 1, 2, 1), (32_400, 32_400, 2, 0, 2.0 / 9.0)]
}

test "a band whose ratio is left out or null follows the shared one" {
  with_server(() => {
    _ = set_up(rising_noise)
    expect_just_the_shared_ratio()
    expect set_bands([with_ratio(small, "null"), large]).body == lead().get("/bands").body
    expect_just_the_shared_ratio()
  })
}

test "bands that were saved before they could have ratios follow the shared one, until given one" {
  with_saved_data(saved_before_own_ratios, () => {
    expect_just_the_shared_ratio()
    expect set_bands([with_ratio(small, "1.25"), large]).status() == 200
    kill()
    start(["LEAD_TOKEN={lead_token}"])
    expect figures() == [(10_800, 10_800, 3, 0, 1), (32_400, 32_400, 2, 0, 2.0 / 9.0)]
  })
}

test "a band's own lower ratio gains it time and quakes, and outlasts a restart" {
  with_server(() => {
    _ = set_up(rising_noise)
    reply = set_bands([with_ratio(small, "1.25"), large])
    expect reply.status() == 200
    expect reply.json_at("bands") == "[{with_ratio(sent_small, "1.250")},{sent_large}]"
    for _ in 0..2 {
      expect lead().get("/bands").body == reply.body
      expect figures() == [(10_800, 10_800, 3, 0, 1), (32_400, 32_400, 2, 0, 2.0 / 9.0)]
      expect has_hours("/bands/small/intervals", [(0, 1), (2, 4)])
      kill()
      start([])
    }

    _ = set_bands([with_ratio(small, "1.251"), large])
    expect figures()[0] == (3600, 3600, 1, 2, 1)
  })
}

test "a band's own higher ratio costs it time and quakes" {
  with_server(() => {
    _ = (set_up(rising_noise), set_bands([small, with_ratio(large, "5")]))
    expect figures() == [(3600, 3600, 1, 2, 1), (18_000, 18_000, 1, 1, 0.2)]
    _ = set_bands([small, with_ratio(large, "5.001")])
    expect figures()[1] == (10_800, 10_800, 0, 2, 0)
  })
}

test "groups go by each band's own ratio" {
  with_server(() => {
    _ = (set_up(rising_noise), set_bands([with_ratio(small, "1.25"), with_ratio(large, "5")]))
    expect figures("by=season", group: 0) == [(7200, 7200, 2, 0, 1), (7200, 7200, 0, 0, 0)]
    expect figures("by=season", group: 1)
      == [(3600, 3600, 1, 0, 1), (10_800, 10_800, 1, 1, 1.0 / 3.0)]
  })
}

test "a band that's sent again without its ratio goes back to the shared one" {
  with_server(() => {
    _ = (set_up(rising_noise), set_bands([with_ratio(small, "1.25"), large], ratio: "4"))
    expect figures() == [(10_800, 10_800, 3, 0, 1), (18_000, 18_000, 1, 1, 0.2)]
    _ = set_bands([small, large], ratio: "4")
    expect figures()[0] == (3600, 3600, 1, 2, 1)
    expect lead().get("/bands").json_at("bands") == "[{sent_small},{sent_large}]"
  })
}

test "searched and unsearched time go by each band's own ratio" {
  with_server(() => {
    ann = set_up(rising_noise).ann
    _ = set_bands([with_ratio(small, "1.25"), with_ratio(large, "5")])
    _ = (post_search(ann, "a", 0, 3, 2), set_counting(true))
    expect figures() == [(7200, 3600, 2, 1, 1), (7200, 10_800, 0, 2, 0)]
    expect has_hours("/bands/small/unsearched", [(3, 4)])
    expect has_hours("/bands/large/unsearched", [(3, 6)])
  })
}

test "a band's ratio has the shared one's limits, doesn't excuse it, and is the lead's to set" {
  with_server(() => {
    ann = set_up(rising_noise).ann
    for ratio in ["0", "-1", "1000000.001", "1.2345"] {
      refused = set_bands([with_ratio(small, ratio), large])
      expect refusal(refused) == "400 bad_request bands[0].signal_to_noise"
      expect_just_the_shared_ratio()
    }

    unshared = "\{\"bands\":[{with_ratio(small, "1.25")},{with_ratio(large, "5")}]}"
    expect refusal(lead().put("/bands", unshared)) == "400 bad_request signal_to_noise"
    expect_just_the_shared_ratio()

    setting = "\{\"signal_to_noise\":2,\"bands\":[{with_ratio(small, "1.25")},{large}]}"
    expect ann.put("/bands", setting).status() == 403
    expect_just_the_shared_ratio()

    expect set_bands([with_ratio(small, "1000000"), with_ratio(large, "0.001")]).status() == 200
  })
}

test "ratios that could leave a stronger band less time than a weaker one are refused" {
  with_server(() => {
    _ = set_up(rising_noise)
    for refused in [
      set_bands([with_ratio(small, "1.25"), with_ratio(large, "15")]),
      set_bands([with_ratio(small, "1.25"), large], ratio: "12.501"),
      set_bands([with_ratio(small, "0.199"), large]),
      set_bands([small, with_ratio(large, "20.001")]),  // No stored reading would show this one.
    ] {
      expect refused.status() == 400 and refused.contains("quieter noise than a weaker band")
    }

    expect_just_the_shared_ratio()
    expect set_bands([with_ratio(small, "1.25"), with_ratio(large, "12.5")]).status() == 200
    expect figures() == [(10_800, 10_800, 3, 0, 1), (10_800, 10_800, 0, 2, 0)]
  })
}

test "a search vouches for its whole span under a lower ratio, until it's retracted" {
  with_server(() => {
    Team { pipeline, ann, .. } = set_up(five_calm_hours)
    _ = post_noise(pipeline, [noise(5, 20, 1.5)])
    _ = (post_search(ann, "day", 0, 20, 2), set_counting(true))
    expect figures()[0] == (18_000, 0, 1, 0, 0.2)

    _ = set_bands([with_ratio(small, "1.25"), large])
    expect figures()[0] == (72_000, 0, 1, 0, 0.05)

    _ = (retract(ann, :searches, "day"), post_search(ann, "calm", 0, 5, 2))
    expect figures()[0] == (18_000, 54_000, 1, 0, 0.2)
  })
}

test "a report counts the window's quakes that are weaker than every band, heard or not" {
  with_server(() => {
    Team { pipeline, ann, .. } = set_up(five_calm_hours)
    expect sent_report().below_bands == 0
    detect_faint_quakes(ann)
    expect sent_report().below_bands == 2 and figures()[0] == (18_000, 18_000, 1, 1, 0.2)
    expect sent_report("by=hour").below_bands == 2
    expect not lead().get("/rates?by=hour").json_at("groups").contains("below_bands")

    expect set_counting(true).status() == 200 and sent_report().below_bands == 2
    expect post_outages(pipeline, [period(0, 24)]).status() == 200
      and sent_report().below_bands == 2
    expect sent_report("to={hour(7)}").below_bands == 1
      and sent_report("from={hour(7)}").below_bands == 1
    expect sent_report("from={hour(8)}").below_bands == 0
  })
}

test "the count of quakes below every band follows retractions and new bands" {
  with_server(() => {
    ann = set_up(five_calm_hours).ann
    detect_faint_quakes(ann)
    _ = retract(ann, :detections, "b")
    expect sent_report().below_bands == 1
    _ = set_bands([`{"name":"small","min_strength":1}`, large])
    expect sent_report().below_bands == 0 and figures()[0] == (18_000, 18_000, 1, 2, 0.2)
    _ = set_bands([`{"name":"small","min_strength":5}`, large])
    expect sent_report().below_bands == 3 and figures()[0] == (18_000, 18_000, 0, 0, 0)
  })
}

const bad_cursor = "400 bad_request cursor"

test "a cursor outlasts a restart and a new window or limit, and a damaged one is refused" {
  with_server(() => {
    ann = set_up(five_calm_hours).ann
    detect_faint_quakes(ann)
    first = ann.get("/detections?limit=1")
    expect first.int_at("items.size") == 1 and first.text_at("items.0.name") == "a"
    next = first.text_at("next")

    kill()
    start([])
    expect pages_of(ann, "/detections?limit=2", "name", next) == ["b c", "d"]
    expect pages_of(ann, "/detections?from={hour(7)}", "name", next) == ["c d"]
    for damaged in ["zzz", "null", next[..next.size - 1], "{next}x"] {
      expect refusal(ann.get("/detections?cursor={damaged}")) == bad_cursor
    }

    expect ann.get("/detections?limit=1&cursor=").body == first.body
    expect refusal(ann.get("/detections?cursor=zzz&from={hour(2)}&to={hour(1)}"))
      == "400 bad_request to"
  })
}

const paged_lists = ["/noise", "/outages", "/detections", "/searches", "/keys"]

// Gives each list three items or more. Detections and searches have the same names and times, so
// that their cursors are as alike as they can be. Returns the pipeline.
fn set_up_lists() -> TestClient {
  Team { pipeline, ann, .. } = set_up(five_calm_hours)
  _ = post_noise(pipeline, [noise(5, 6, 0.5), noise(6, 7, 0.5)])
  _ = post_outages(pipeline, [period(0, 5), period(5, 6), period(6, 7)])
  detect_faint_quakes(ann)
  for (name, start) in [("a", 2), ("b", 3), ("c", 7)] { _ = post_search(ann, name, start, 8, 2) }

  pipeline
}

fn next_of(path: Str, cursor: Str = "") -> Text {
  lead().get("{path}?limit=1&cursor={cursor}").text_at("next")
}

test "a cursor works on its own list alone, even after its row is removed" {
  with_server(() => {
    pipeline = set_up_lists()
    for own in paged_lists {
      next = next_of(own)
      for path in paged_lists {
        reply = lead().get("{path}?limit=1&cursor={next}")
        if path == own {
          expect reply.json_at("items.0") == lead().get(path).json_at("items.1")
        } else {
          expect refusal(reply) == bad_cursor
        }
      }
    }

    third = next_of("/noise", next_of("/noise"))
    expect remove_noise(pipeline, hour(5), hour(6)).int_at("removed") == 1
    expect lead().get("/noise?cursor={third}").json_at("items") == "[{noise(6, 7, 0.5)}]"
  })
}

// What a slip at one place could make of a cursor, if a character is typed by mistake.
fn slips(cursor: Str, place: Int, typed: Char) -> List<Text> {
  (head, tail) = (cursor[..place], cursor[place..])
  rest = tail.last_bytes(max(tail.size - 1, 0))
  ["{head}", "{tail}", "{head}{rest}", "{head}{typed}{rest}", "{head}{typed}{tail}"]
}

// This finds every route that takes a cursor, including any that are added later.
fn served_lists() -> List<Text> {
  routes = scenarios.served_routes()
  routes
    .filter(((method, path)) => names_taken("{method} {path}").words().has("cursor"))
    .map(((_, path)) => path)
}

test "no list gives a page for a cursor that it didn't give" (typed: Char, junk: Text) {
  set_time_limit(120s)
  with_server(() => {
    _ = set_up_lists()
    lists = served_lists()
    expect lists.sorted() == paged_lists.map(path => Text(path)).sorted()
    path = lists[Sim.below(lists.size)]
    next = next_of(path)
    others = lists.map(other => next_of(other))
    for sent in slips(next, Sim.below(next.size + 1), typed) + others + [junk, next + junk] {
      if sent == next or sent.is_empty() { continue }
      expect refusal(lead().get("{path}?cursor={sent.percent_encode()}")) == bad_cursor
    }
  })
}

data SentPage is Json { items: List<json.RawJson>, next: Text? }

fn items_of(query: Str) -> List<Text> {
  json.decode_strict<SentPage>(lead().get(query).body).items.map(item => Text(item.text()))
}

test "under any other window, a cursor gives just that window's items that come after it" {
  with_server(() => {
    _ = set_up_lists()
    path = each("/noise", "/outages", "/detections", "/searches")
    windows = [
      "",
      "from={hour(3)}",
      "from={hour(6)}",
      "to={hour(5)}",
      "from={hour(1)}&to={hour(8)}",
    ]
    whole = items_of(path)
    for first_window in windows {
      first = lead().get("{path}?limit=1&{first_window}")
      if first.json_at("next") == "null" { continue }
      place = whole.find(first.json_at("items.0")) else panic("it's in the whole list")
      for window in windows {
        expect items_of("{path}?cursor={first.text_at("next")}&{window}")
          == items_of("{path}?{window}").filter(item => whole[place + 1..].has(item))
      }
    }
  })
}

fn set_four_bands(shared_ratio: Str, ratio_of_huge: Str) -> Reply {
  (tiny, huge) = (`{"name":"tiny","min_strength":1}`, `{"name":"huge","min_strength":200}`)
  set_bands([tiny, with_ratio(small, "1.25"), large, with_ratio(huge, ratio_of_huge)], shared_ratio)
}

// Which of these bands an error's message names.
fn bands_named(reply: Reply, names: [Str]) -> Text {
  names.filter(name => reply.text_at("message").contains(name)).join(" ")
}

test "a clash of ratios is reported at the weakest band that has one, and names both bands" {
  with_server(() => {
    _ = set_up(five_calm_hours)
    before = lead().get("/bands").body
    for (ratio, field, names) in [
      ("15", "bands[2]", "small large"),
      ("12.5", "bands[3]", "large huge"),
    ] {
      refused = set_four_bands(ratio, "500")
      expect refusal(refused) == "400 bad_request {field}"
      expect bands_named(refused, ["tiny", "small", "large", "huge"]) == names
      expect lead().get("/bands").body == before
    }

    expect set_four_bands("12.5", "125").status() == 200
  })
}

test "a clash's message has the whole of the longest names" {
  with_server(() => {
    (weak, strong) = ("w".repeat(64), "s".repeat(64))
    refused = set_bands([
      with_ratio(small, "1.25").replace("small", weak),
      with_ratio(large, "15").replace("large", strong),
    ])

    expect bands_named(refused, [weak, strong]) == "{weak} {strong}"
  })
}

test "a setting's other faults are reported ahead of a clash of ratios" {
  with_server(() => {
    clashing = [with_ratio(small, "1.25"), with_ratio(large, "15")].join(",")
    extra = List.filled_by(31, i => "\{\"name\":\"b{i}\",\"min_strength\":{100 + i}}")
    for (more, message) in [
      (extra.join(","), "must have 1 to 32 bands"),
      (`{"name":"x","min_strength":3}`, "bands must go from weakest to strongest"),
      (`{"name":"small","min_strength":300}`, "bands must have different names"),
      (`{"name":"x","min_strength":-3}`, "bands[2].min_strength: must be 0 to 1000000000"),
      (`{"name":"x","min_strength":300,"z":1}`, "bands[2].z: isn't a known field"),
    ] {
      refused = set_bands([clashing, more])
      expect refused.status() == 400 and refused.text_at("message") == message
    }
  })
}

// The bands start from 1, 2, 3 and so on, and follow a shared ratio of 2.
test "any ratios are either saved, or refused at their first clash" (wanted: [OwnRatio?; 6]) {
  set_time_limit(120s)
  with_server(() => {
    names = List.filled_by(wanted.size, band => "band{band}")
    reply = set_bands(List.filled_by(wanted.size, band => {
      plain = json.object().put("name", names[band]).put("min_strength", band + 1).finish()
      with_ratio(plain, json.encode(wanted[band]))
    }))

    for band in 1..wanted.size {
      if (band + 1) * (wanted[band - 1] else 2) >= band * (wanted[band] else 2) { continue }
      expect refusal(reply) == "400 bad_request bands[{band}]"
      expect bands_named(reply, names.map(name => name[..])) == "band{band - 1} band{band}"
      expect lead().get("/bands").status() == 404
      return
    }

    expect reply.status() == 200 and lead().get("/bands").body == reply.body
  })
}
