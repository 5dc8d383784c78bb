// The lists of when a band was listening, and of what's still to be searched for it.
import server/scenarios
import ../main { with_server }
import ./replies { has_hours }
import ./requests {
  enroll, hour, large, noise, period, post_noise, post_outages, post_search, set_bands, small,
}
import ./samples { Team, calm_then_windy, partly_searched, set_up }

with scenarios

test "a guest pages through a band's listening intervals" {
  with_server(() => {
    (pipeline, guest) = (enroll("pipeline", "pipeline"), enroll("gil", "guest"))
    _ = set_bands([small, large])
    _ = post_noise(pipeline, [noise(0, 4, 1), noise(4, 6, 10), noise(6, 9, 11)])
    _ = post_outages(pipeline, [period(-5, 1), period(2, 3)])

    first = guest.get("/bands/large/intervals?limit=1")
    expect first.json_at("items") == "[{period(1, 2)}]"
    rest = guest.get("/bands/large/intervals?from={first.text_at("next_from")}")
    expect rest.body == "\{\"items\":[{period(3, 6)}],\"next_from\":null}"
    expect guest.get("/bands/medium/intervals").status() == 404
  })
}

test "a band's intervals are cut at both ends of the window" {
  with_server(() => {
    pipeline = enroll("pipeline", "pipeline")
    _ = (
      set_bands([small]),
      post_noise(pipeline, [noise(0, 4, 1), noise(5, 8, 1), noise(9, 12, 1)]),
    )
    expect pipeline.get("/bands/small/intervals?from={hour(1)}&to={hour(7)}&limit=2").body
      == "\{\"items\":[{period(1, 4)},{period(5, 7)}],\"next_from\":null}"
    expect pipeline.get("/bands/small/intervals?from={hour(7)}&to={hour(1)}").status() == 400
  })
}

test "a guest pages through what's still to be searched" {
  with_server(() => {
    Team { ann, bo, guest, .. } = set_up(calm_then_windy)
    first = guest.get("/bands/small/unsearched?limit=1")
    expect first.json_at("items") == "[{period(0, 1)}]" and first.text_at("next_from") == hour(2)
    expect has_hours("/bands/small/unsearched?limit=1&from={hour(2)}", [(2, 6)])
    expect has_hours("/bands/large/unsearched?from={hour(5)}&to={hour(7)}", [(5, 7)])
    expect guest.get("/bands/huge/unsearched").status() == 404
    expect guest.get("/bands/small/unsearched?from={hour(7)}&to={hour(1)}").status() == 400

    _ = (post_search(ann, "a", 0, 4, 2), post_search(bo, "b", 3, 9, 20))
    expect has_hours("/bands/small/unsearched", [(4, 6)])
    expect has_hours("/bands/large/unsearched", [(9, 10)])
    expect has_hours("/bands/large/intervals", [(0, 1), (2, 10)])
  })
}

test "a band that's named after one list still gets the other" {
  with_server(() => {
    _ = (set_up(partly_searched), set_bands([small.replace("small", "unsearched")]))
    expect has_hours("/bands/unsearched/intervals", [(0, 5)])
    expect has_hours("/bands/unsearched/unsearched", [(3, 5)])
  })
}
