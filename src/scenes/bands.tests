// Setting the bands, and giving them ratios of their own.
import json
import server/scenarios { Reply, kill, start }
import ../main { saved_before_own_ratios, with_saved_data, with_server }
import ../missions { OwnRatio }
import ./replies { figures, has_hours, refusal }
import ./requests {
  enroll, large, lead, lead_token, post_search, set_bands, set_counting, small, with_ratio,
}
import ./samples { five_calm_hours, rising_noise, set_up }

with scenarios

test "the lead sets the bands, which have to be distinct and in order" {
  with_server(() => {
    guest = enroll("gil", "guest")
    expect guest.get("/bands").status() == 404
    expect set_bands([small, large]).status() == 200

    expect set_bands([]).status() == 400
    expect set_bands([large, small]).contains("from weakest to strongest")
    expect set_bands([small, `{"name":"twin","min_strength":2}`]).status() == 400
    expect set_bands([small, `{"name":"small","min_strength":3}`]).contains("different names")
    expect set_bands([small], ratio: "0").status() == 400
    expect guest.get("/bands").text_at("bands.1.name") == "large"
  })
}

const sent_small = `{"name":"small","min_strength":2.000000}`
const sent_large = `{"name":"large","min_strength":20.000000}`

fn expect_just_the_shared_ratio() {
  expect lead().get("/bands").body
    == "\{\"signal_to_noise\":2.000,\"bands\":[{sent_small},{sent_large}]}"
  expect figures() == [(3600, 3600, 1, 2, 1), (32_400, 32_400, 2, 0, 2.0 / 9.0)]
}

test "a band whose ratio is left out or null follows the shared one" {
  with_server(() => {
    _ = set_up(rising_noise)
    expect_just_the_shared_ratio()
    expect set_bands([with_ratio(small, "null"), large]).body == lead().get("/bands").body
    expect_just_the_shared_ratio()
  })
}

test "bands that were saved before they could have ratios follow the shared one, until given one" {
  with_saved_data(saved_before_own_ratios, () => {
    expect_just_the_shared_ratio()
    expect set_bands([with_ratio(small, "1.25"), large]).status() == 200
    kill()
    start(["LEAD_TOKEN={lead_token}"])
    expect figures() == [(10_800, 10_800, 3, 0, 1), (32_400, 32_400, 2, 0, 2.0 / 9.0)]
  })
}

test "a band's own lower ratio gains it time and quakes, and outlasts a restart" {
  with_server(() => {
    _ = set_up(rising_noise)
    reply = set_bands([with_ratio(small, "1.25"), large])
    expect reply.status() == 200
    expect reply.json_at("bands") == "[{with_ratio(sent_small, "1.250")},{sent_large}]"
    for _ in 0..2 {
      expect lead().get("/bands").body == reply.body
      expect figures() == [(10_800, 10_800, 3, 0, 1), (32_400, 32_400, 2, 0, 2.0 / 9.0)]
      expect has_hours("/bands/small/intervals", [(0, 1), (2, 4)])
      kill()
      start([])
    }

    _ = set_bands([with_ratio(small, "1.251"), large])
    expect figures()[0] == (3600, 3600, 1, 2, 1)
  })
}

test "a band's own higher ratio costs it time and quakes" {
  with_server(() => {
    _ = (set_up(rising_noise), set_bands([small, with_ratio(large, "5")]))
    expect figures() == [(3600, 3600, 1, 2, 1), (18_000, 18_000, 1, 1, 0.2)]
    _ = set_bands([small, with_ratio(large, "5.001")])
    expect figures()[1] == (10_800, 10_800, 0, 2, 0)
  })
}

test "groups go by each band's own ratio" {
  with_server(() => {
    _ = (set_up(rising_noise), set_bands([with_ratio(small, "1.25"), with_ratio(large, "5")]))
    expect figures("by=season", group: 0) == [(7200, 7200, 2, 0, 1), (7200, 7200, 0, 0, 0)]
    expect figures("by=season", group: 1)
      == [(3600, 3600, 1, 0, 1), (10_800, 10_800, 1, 1, 1.0 / 3.0)]
  })
}

test "a band that's sent again without its ratio goes back to the shared one" {
  with_server(() => {
    _ = (set_up(rising_noise), set_bands([with_ratio(small, "1.25"), large], ratio: "4"))
    expect figures() == [(10_800, 10_800, 3, 0, 1), (18_000, 18_000, 1, 1, 0.2)]
    _ = set_bands([small, large], ratio: "4")
    expect figures()[0] == (3600, 3600, 1, 2, 1)
    expect lead().get("/bands").json_at("bands") == "[{sent_small},{sent_large}]"
  })
}

test "searched and unsearched time go by each band's own ratio" {
  with_server(() => {
    ann = set_up(rising_noise).ann
    _ = set_bands([with_ratio(small, "1.25"), with_ratio(large, "5")])
    _ = (post_search(ann, "a", 0, 3, 2), set_counting(true))
    expect figures() == [(7200, 3600, 2, 1, 1), (7200, 10_800, 0, 2, 0)]
    expect has_hours("/bands/small/unsearched", [(3, 4)])
    expect has_hours("/bands/large/unsearched", [(3, 6)])
  })
}

test "a band's ratio has the shared one's limits, doesn't excuse it, and is the lead's to set" {
  with_server(() => {
    ann = set_up(rising_noise).ann
    for ratio in ["0", "-1", "1000000.001", "1.2345"] {
      refused = set_bands([with_ratio(small, ratio), large])
      expect refusal(refused) == "400 bad_request bands[0].signal_to_noise"
      expect_just_the_shared_ratio()
    }

    unshared = "\{\"bands\":[{with_ratio(small, "1.25")},{with_ratio(large, "5")}]}"
    expect refusal(lead().put("/bands", unshared)) == "400 bad_request signal_to_noise"
    expect_just_the_shared_ratio()

    setting = "\{\"signal_to_noise\":2,\"bands\":[{with_ratio(small, "1.25")},{large}]}"
    expect ann.put("/bands", setting).status() == 403
    expect_just_the_shared_ratio()

    expect set_bands([with_ratio(small, "1000000"), with_ratio(large, "0.001")]).status() == 200
  })
}

test "ratios that could leave a stronger band less time than a weaker one are refused" {
  with_server(() => {
    _ = set_up(rising_noise)
    for refused in [
      set_bands([with_ratio(small, "1.25"), with_ratio(large, "15")]),
      set_bands([with_ratio(small, "1.25"), large], ratio: "12.501"),
      set_bands([with_ratio(small, "0.199"), large]),
      set_bands([small, with_ratio(large, "20.001")]),  // No stored reading would show this one.
    ] {
      expect refused.status() == 400 and refused.contains("quieter noise than a weaker band")
    }

    expect_just_the_shared_ratio()
    expect set_bands([with_ratio(small, "1.25"), with_ratio(large, "12.5")]).status() == 200
    expect figures() == [(10_800, 10_800, 3, 0, 1), (10_800, 10_800, 0, 2, 0)]
  })
}

fn set_four_bands(shared_ratio: Str, ratio_of_huge: Str) -> Reply {
  (tiny, huge) = (`{"name":"tiny","min_strength":1}`, `{"name":"huge","min_strength":200}`)
  set_bands([tiny, with_ratio(small, "1.25"), large, with_ratio(huge, ratio_of_huge)], shared_ratio)
}

// Which of these bands an error's message names.
fn bands_named(reply: Reply, names: [Str]) -> Text {
  names.filter(name => reply.text_at("message").contains(name)).join(" ")
}

test "a clash of ratios is reported at the weakest band that has one, and names both bands" {
  with_server(() => {
    _ = set_up(five_calm_hours)
    before = lead().get("/bands").body
    for (ratio, field, names) in [
      ("15", "bands[2]", "small large"),
      ("12.5", "bands[3]", "large huge"),
    ] {
      refused = set_four_bands(ratio, "500")
      expect refusal(refused) == "400 bad_request {field}"
      expect bands_named(refused, ["tiny", "small", "large", "huge"]) == names
      expect lead().get("/bands").body == before
    }

    expect set_four_bands("12.5", "125").status() == 200
  })
}

test "a clash's message has the whole of the longest names" {
  with_server(() => {
    (weak, strong) = ("w".repeat(64), "s".repeat(64))
    refused = set_bands([
      with_ratio(small, "1.25").replace("small", weak),
      with_ratio(large, "15").replace("large", strong),
    ])

    expect bands_named(refused, [weak, strong]) == "{weak} {strong}"
  })
}

test "a setting's other faults are reported ahead of a clash of ratios" {
  with_server(() => {
    clashing = [with_ratio(small, "1.25"), with_ratio(large, "15")].join(",")
    extra = List.filled_by(31, i => "\{\"name\":\"b{i}\",\"min_strength\":{100 + i}}")
    for (more, message) in [
      (extra.join(","), "must have 1 to 32 bands"),
      (`{"name":"x","min_strength":3}`, "bands must go from weakest to strongest"),
      (`{"name":"small","min_strength":300}`, "bands must have different names"),
      (`{"name":"x","min_strength":-3}`, "bands[2].min_strength: must be 0 to 1000000000"),
      (`{"name":"x","min_strength":300,"z":1}`, "bands[2].z: isn't a known field"),
    ] {
      refused = set_bands([clashing, more])
      expect refused.status() == 400 and refused.text_at("message") == message
    }
  })
}

// The bands start from 1, 2, 3 and so on, and follow a shared ratio of 2.
test "any ratios are either saved, or refused at their first clash" (wanted: [OwnRatio?; 6]) {
  set_time_limit(120s)
  with_server(() => {
    names = List.filled_by(wanted.size, band => "band{band}")
    reply = set_bands(List.filled_by(wanted.size, band => {
      plain = json.object().put("name", names[band]).put("min_strength", band + 1).finish()
      with_ratio(plain, json.encode(wanted[band]))
    }))

    for band in 1..wanted.size {
      if (band + 1) * (wanted[band - 1] else 2) >= band * (wanted[band] else 2) { continue }
      expect refusal(reply) == "400 bad_request bands[{band}]"
      expect bands_named(reply, names.map(name => name[..])) == "band{band - 1} band{band}"
      expect lead().get("/bands").status() == 404
      return
    }

    expect reply.status() == 200 and lead().get("/bands").body == reply.body
  })
}
