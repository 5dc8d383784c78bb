// What searches and the lead's switch, `searched_only`, do to the figures.
import server/scenarios { TestClient, kill, start }
import ../main { saved_before_searches, with_saved_data, with_server }
import ./replies { figures, has_hours, sent_report }
import ./requests {
  enroll, hour, large, lead, noise, post_noise, post_search, retract, set_bands, set_counting,
  small, with_ratio,
}
import ./samples { Team, calm_then_windy, five_calm_hours, set_up }

with scenarios

test "a search takes its time out of what's unsearched, for the bands that it reaches down to" {
  with_server(() => {
    Team { ann, bo, .. } = set_up(calm_then_windy)
    expect figures() == [(18_000, 18_000, 3, 0, 0.6), (32_400, 32_400, 2, 0, 2.0 / 9.0)]
    _ = (post_search(ann, "a", 0, 4, 2), post_search(bo, "b", 3, 9, 20))
    expect figures() == [(18_000, 7200, 3, 0, 0.6), (32_400, 3600, 2, 0, 2.0 / 9.0)]
  })
}

test "a window has the searches that began up to 31 days before it" {
  with_server(() => {
    ann = set_up(calm_then_windy).ann
    _ = post_search(ann, "month", 10 - 31 * 24, 10, 2)
    expect figures("from=2026-01-01T09:59:59.999999Z")
      == [(0, 0, 0, 0, none), (0.000001, 0, 0, 0, 0)]
  })
}

fn expect_switch_to_leave_out_everything() {
  expect lead().get("/counting").body == `{"searched_only":false}`
  expect not sent_report().searched_only
  expect figures() == [(18_000, 18_000, 3, 0, 0.6), (32_400, 32_400, 2, 0, 2.0 / 9.0)]

  switched = set_counting(true)
  expect switched.status() == 200 and switched.body == `{"searched_only":true}`
  expect enroll("visitor", "guest").get("/counting").body == switched.body
  expect sent_report().searched_only
  expect figures() == [(0, 18_000, 0, 3, none), (0, 32_400, 0, 2, none)]
}

test "with the switch on and no searches, nothing counts" {
  with_server(() => {
    _ = set_up(calm_then_windy)
    expect_switch_to_leave_out_everything()
  })
}

test "the switch starts off in data that was saved before there was one" {
  with_saved_data(saved_before_searches, expect_switch_to_leave_out_everything)
}

test "only the lead sets the switch, and has to say which way" {
  with_server(() => {
    Team { pipeline, ann, guest, .. } = set_up(calm_then_windy)
    for other in [pipeline, ann, guest] {
      expect other.put("/counting", `{"searched_only":true}`).status() == 403
    }

    expect not sent_report().searched_only
    _ = set_counting(true)
    for body in ["\{}", `{"searched_only":null}`, `{"searched_only":"false"}`] {
      expect lead().put("/counting", body).status() == 400
    }

    expect sent_report().searched_only
  })
}

test "with the switch on, a search makes its time and quakes count, and a restart keeps both" {
  with_server(() => {
    ann = set_up(calm_then_windy).ann
    _ = (set_counting(true), post_search(ann, "a", 0, 4, 2))
    for _ in 0..2 {
      expect figures() == [(10_800, 7200, 2, 1, 2.0 / 3.0), (10_800, 21_600, 0, 2, 0)]
      kill()
      start([])
    }
  })
}

// The morning with the switch on, Ann's search for every band and Bo's for large quakes.
fn set_up_two_searches() -> TestClient {
  Team { ann, bo, .. } = set_up(calm_then_windy)
  _ = (set_counting(true), post_search(ann, "a", 0, 4, 2), post_search(bo, "b", 3, 9, 20))
  ann
}

test "a look for large quakes does nothing for small ones, and the switch changes no unsearched time" {
  with_server(() => {
    _ = set_up_two_searches()
    expect figures() == [(10_800, 7200, 2, 1, 2.0 / 3.0), (28_800, 3600, 2, 0, 0.25)]
    for (searched_only, last_hour) in [(true, 9), (false, 10)] {
      _ = set_counting(searched_only)
      expect has_hours("/bands/large/intervals", [(0, 1), (2, last_hour)])
      expect has_hours("/bands/large/unsearched", [(9, 10)])
      expect has_hours("/bands/small/unsearched", [(4, 6)])
    }

    expect figures() == [(18_000, 7200, 3, 0, 0.6), (32_400, 3600, 2, 0, 2.0 / 9.0)]
  })
}

test "groups follow the searches, and so do new bands" {
  with_server(() => {
    _ = set_up_two_searches()
    expect figures("by=season", group: 0) == [(7200, 0, 1, 0, 0.5), (7200, 0, 0, 0, 0)]
    expect figures("by=season", group: 1)
      == [(3600, 7200, 1, 1, 1), (21_600, 3600, 2, 0, 1.0 / 3.0)]
    expect figures("by=hour", group: 5) == [(0, 3600, 0, 1, none), (3600, 0, 0, 0, 0)]

    _ = set_bands([small, `{"name":"large","min_strength":19.999999}`])
    expect figures()[1] == (10_800, 21_600, 0, 2, 0)
  })
}

test "a retracted search's time stops counting, unless another search has it" {
  with_server(() => {
    expect retract(set_up_two_searches(), :searches, "a").status() == 200
    expect figures() == [(0, 18_000, 0, 3, none), (21_600, 10_800, 2, 0, 1.0 / 3.0)]
  })
}

test "a search vouches for noise that's posted later, and for an outage that's removed" {
  with_server(() => {
    Team { pipeline, ann, .. } = set_up(calm_then_windy)
    _ = (set_counting(true), post_search(ann, "a", 0, 4, 2))
    before = sent_report("by=season_and_hour")
    expect post_search(ann, "c", 10, 12, 0).status() == 201
    expect sent_report("by=season_and_hour") == before
    _ = post_noise(pipeline, [noise(10, 11, 0.5)])
    expect figures()[0] == (14_400, 7200, 2, 1, 0.5)
    _ = pipeline.delete("/outages?start={hour(1)}&end={hour(2)}")
    expect figures()[0] == (18_000, 7200, 2, 1, 0.4)
  })
}

test "a search vouches for its whole span under a lower ratio, until it's retracted" {
  with_server(() => {
    Team { pipeline, ann, .. } = set_up(five_calm_hours)
    _ = post_noise(pipeline, [noise(5, 20, 1.5)])
    _ = (post_search(ann, "day", 0, 20, 2), set_counting(true))
    expect figures()[0] == (18_000, 0, 1, 0, 0.2)

    _ = set_bands([with_ratio(small, "1.25"), large])
    expect figures()[0] == (72_000, 0, 1, 0, 0.05)

    _ = (retract(ann, :searches, "day"), post_search(ann, "calm", 0, 5, 2))
    expect figures()[0] == (18_000, 54_000, 1, 0, 0.2)
  })
}
