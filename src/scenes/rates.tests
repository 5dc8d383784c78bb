// Reports, their splits by season and local hour, and the calendar that those go by.
import server/scenarios
import ../main { with_server }
import ./replies { figures, sent_report }
import ./requests {
  detect, detection_body, enroll, hour, large, lead, noise, period, post_noise, post_outages,
  reading_body, remove_noise, retract, set_bands, set_calendar, set_counting, small,
}
import ./samples {
  Team, calm_then_windy, detect_faint_quakes, five_calm_hours, partly_searched, set_up,
}

with scenarios

test "a windy afternoon and an outage add neither time nor quakes" {
  with_server(() => {
    (pipeline, ann) = (enroll("pipeline", "pipeline"), enroll("ann", "researcher"))
    guest = enroll("gil", "guest")
    expect guest.get("/rates").text_at("error") == "no_bands"
    _ = set_bands([small, large])
    _ = post_noise(pipeline, [noise(0, 6, 1), noise(6, 12, 10)])
    _ = detect(ann, "tiny", 0, 1)
    _ = detect(ann, "calm", 1, 2)
    _ = detect(ann, "glitch", 2, 50)
    _ = detect(ann, "lucky", 6, 19)
    _ = detect(ann, "loud", 7, 20)
    _ = detect(ann, "unmeasured", 12, 50)
    expect figures()[1] == (43_200, 43_200, 2, 1, 1.0 / 6.0)

    // An outage that's posted late still takes effect.
    _ = post_outages(pipeline, [period(2, 4)])
    expect figures() == [(14_400, 14_400, 1, 1, 0.25), (36_000, 36_000, 1, 2, 0.1)]

    // No listening is an unknown rate, and listening without a quake is a rate of zero.
    expect figures("from={hour(8)}&to={hour(10)}") == [(0, 0, 0, 0, none), (7200, 7200, 0, 0, 0)]
  })
}

test "a quake whose own signal is in the noise level is left out, until that's corrected" {
  with_server(() => {
    Team { pipeline, ann, .. } = set_up(partly_searched)
    minute_end = "2026-01-01T05:01:00Z"
    _ = post_noise(pipeline, [
      reading_body(hour(5), minute_end, "15"),
      reading_body(minute_end, hour(6), "0.5"),
    ])
    _ = detect(ann, "b", 5, 30)
    expect figures()[1] == (21_540, 10_740, 0, 1, 0)

    _ = remove_noise(pipeline, hour(5), minute_end)
    _ = post_noise(pipeline, [reading_body(hour(5), minute_end, "0.5")])
    expect figures()[1] == (21_600, 10_800, 1, 0, 1.0 / 6.0)
  })
}

test "a band that starts from 0 listens only while there's no noise at all" {
  with_server(() => {
    Team { pipeline, ann, .. } = set_up(partly_searched)
    _ = set_bands([`{"name":"small","min_strength":0}`, large])
    _ = post_noise(pipeline, [noise(5, 6, 0), noise(6, 7, 0.000001)])
    _ = ann.post("/detections", detection_body("b", "2026-01-01T05:30:00Z", 0))
    expect figures() == [(3600, 3600, 1, 1, 1), (25_200, 14_400, 0, 0, 0)]
    expect sent_report().below_bands == 0
  })
}

// `figures` reads the numbers' values, so this is where their written form is checked.
test "every role is sent seconds to six places, a rate in full, and null for an unknown one" {
  with_server(() => {
    Team { pipeline, ann, guest, .. } = set_up(calm_then_windy)
    for reader in [lead(), pipeline, ann, guest] {
      windy = reader.get("/rates?from={hour(7)}")
      expect windy.json_at("total.0")
        == `{"band":"small","min_strength":2.000000,"listening_seconds":0.000000,`
          + `"unsearched_seconds":0.000000,"quakes":0,"left_out":0,"quakes_per_hour":null}`
      expect windy.json_at("total.1")
        == `{"band":"large","min_strength":20.000000,"listening_seconds":10800.000000,`
          + `"unsearched_seconds":10800.000000,"quakes":1,"left_out":0,`
          + `"quakes_per_hour":0.3333333333333333}`

      hours = reader.get("/rates?by=hour")
      for local_hour, rate in ["1", "null", "0", "1"] {
        expect hours.json_at("groups.{local_hour}.bands.0.quakes_per_hour") == rate
      }
    }
  })
}

test "a window with no ends has everything, even a time that an offset puts before year 0" {
  with_server(() => {
    (pipeline, ann) = (enroll("pipeline", "pipeline"), enroll("ann", "researcher"))
    _ = (set_bands([small]), set_calendar(88_775))
    _ = post_noise(pipeline, [
      `{"start":"0000-01-01T00:00:00+02:00","end":"0000-01-01T00:00:00Z","level":1}`,
    ])
    _ = ann.post("/detections", detection_body("a", "0000-01-01T00:00:00+01:00", 5))
    expect figures("by=season_and_hour")[0] == (7200, 7200, 1, 0, 0.5)
  })
}

test "a report counts the window's quakes that are weaker than every band, heard or not" {
  with_server(() => {
    Team { pipeline, ann, .. } = set_up(five_calm_hours)
    expect sent_report().below_bands == 0
    detect_faint_quakes(ann)
    expect sent_report().below_bands == 2 and figures()[0] == (18_000, 18_000, 1, 1, 0.2)
    expect sent_report("by=hour").below_bands == 2
    expect not lead().get("/rates?by=hour").json_at("groups").contains("below_bands")

    expect set_counting(true).status() == 200 and sent_report().below_bands == 2
    expect post_outages(pipeline, [period(0, 24)]).status() == 200
      and sent_report().below_bands == 2
    expect sent_report("to={hour(7)}").below_bands == 1
      and sent_report("from={hour(7)}").below_bands == 1
    expect sent_report("from={hour(8)}").below_bands == 0
  })
}

test "the count of quakes below every band follows retractions and new bands" {
  with_server(() => {
    ann = set_up(five_calm_hours).ann
    detect_faint_quakes(ann)
    _ = retract(ann, :detections, "b")
    expect sent_report().below_bands == 1
    _ = set_bands([`{"name":"small","min_strength":1}`, large])
    expect sent_report().below_bands == 0 and figures()[0] == (18_000, 18_000, 1, 2, 0.2)
    _ = set_bands([`{"name":"small","min_strength":5}`, large])
    expect sent_report().below_bands == 3 and figures()[0] == (18_000, 18_000, 0, 0, 0)
  })
}

test "the lead sets the day length and the seasons" {
  with_server(() => {
    guest = enroll("gil", "guest")
    expect guest.get("/calendar").status() == 404
    expect set_calendar(88_775).status() == 200

    expect set_calendar(0).status() == 400
    expect set_calendar(60, "[]").status() == 400
    expect set_calendar(60, `[{"name":"a","days":0}]`).status() == 400
    expect set_calendar(60, `[{"name":"a","days":1},{"name":"a","days":1}]`).status() == 400
    expect guest.get("/calendar").json_at("day_seconds") == "88775.000000"
  })
}

test "a guest compares rates by season and by local hour" {
  with_server(() => {
    (pipeline, ann) = (enroll("pipeline", "pipeline"), enroll("ann", "researcher"))
    guest = enroll("gil", "guest")
    _ = set_bands([small, large])
    _ = post_noise(pipeline, [noise(0, 24, 1), noise(24, 48, 10), noise(48, 51, 1)])
    for at_hour in [2, 3, 30, 50] { _ = detect(ann, "q{at_hour}", at_hour, 5) }
    expect guest.get("/rates?by=hour").text_at("error") == "no_calendar"
    expect guest.get("/rates?by=month").status() == 400

    _ = set_calendar(48 * 3600)
    seasons = guest.get("/rates?by=season")
    expect seasons.int_at("groups.size") == 2 and seasons.text_at("groups.1.season") == "dusty"
    expect figures("by=season", group: 0)[0] == (86_400, 86_400, 2, 1, 1.0 / 12.0)
    expect figures("by=season", group: 1)[0] == (10_800, 10_800, 1, 0, 1.0 / 3.0)

    hours = guest.get("/rates?by=hour")
    expect hours.int_at("groups.size") == 24 and hours.int_at("groups.15.hour") == 15
    expect figures("by=hour", group: 1)[0] == (10_800, 10_800, 3, 0, 1)
    expect figures("by=hour", group: 15)[0] == (0, 0, 0, 1, none)
    expect figures("by=hour", group: 15)[1] == (7200, 7200, 0, 0, 0)

    both = guest.get("/rates?by=season_and_hour")
    expect both.text_at("groups.25.season") == "dusty" and both.int_at("groups.25.hour") == 1
    expect figures("by=season_and_hour", group: 25)[0] == (3600, 3600, 1, 0, 1)

    // A new day length applies to the data that's already there.
    _ = set_calendar(24 * 3600)
    expect figures("by=hour", group: 2)[0] == (7200, 7200, 2, 0, 1)
  })
}

test "a split over too many local days is refused, and a shorter window isn't" {
  with_server(() => {
    pipeline = enroll("pipeline", "pipeline")
    _ = (set_bands([small]), set_calendar(1), post_noise(pipeline, [noise(0, 100, 1)]))
    expect pipeline.get("/rates?by=hour").text_at("error") == "too_many_days"
    expect pipeline.get("/rates?by=hour&to={hour(1)}").status() == 200
    expect pipeline.get("/rates").status() == 200
  })
}

test "a split is refused from exactly 200,000 local days of recorded time" {
  set_time_limit(120s)
  with_server(() => {
    pipeline = enroll("pipeline", "pipeline")
    _ = (set_bands([small]), set_calendar(36, `[{"name":"all","days":100000}]`))
    readings = [noise(0, 700, 1), noise(700, 1400, 1), noise(1400, 2001, 1)]
    _ = (post_noise(pipeline, readings), post_outages(pipeline, [period(5, 6)]))
    expect pipeline.get("/rates?by=season").text_at("error") == "too_many_days"
    expect pipeline.get("/rates?by=season&from=2026-01-01T00:00:00.000001Z").status() == 200
  })
}
