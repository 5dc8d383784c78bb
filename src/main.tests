// Starts the real server on a simulated network, disk and clock, for the tests in scenes/.
import server/scenarios { start }
import ./scenes/replies { figures, pages_of }
import ./scenes/requests { lead, lead_token, with_token }

with scenarios

pub fn with_server(scene: fn()) {
  scenarios.run(main, settings: ["LEAD_TOKEN={lead_token}"], scene)
}

// Earlier releases saved these. The first has `ten_calm_hours` and a reading from 1970 up to them,
// the second has `calm_then_windy`, and the third has `rising_noise`.
pub const saved_before_length_limit = embed "../test/saved_before_length_limit/"
pub const saved_before_searches = embed "../test/saved_before_searches/"
pub const saved_before_own_ratios = embed "../test/saved_before_own_ratios/"

// This has two items in each list, a band with its own ratio, and the switch on. The second
// detection and the second search are retracted.
const saved_with_retractions = embed "../test/saved_with_retractions/"

pub fn with_saved_data(files: [(Str, [u8])], scene: fn()) {
  scenarios.run(main, autostart: false, () => {
    for (name, contents) in files { scenarios.write_file("data/{name}", contents) }
    start(["LEAD_TOKEN={lead_token}"])
    scene()
  })
}

test "the server won't start without a lead's token of 16 bytes" {
  scenarios.run(main, autostart: false, () => {
    for setting in ["", "LEAD_TOKEN=123456789012345"] {
      refused = scenarios.run_command(setting)
      expect refused.exit_code == 2 and refused.stderr.contains("LEAD_TOKEN")
    }

    start(["LEAD_TOKEN=1234567890123456"])
    expect with_token("lead", "1234567890123456").get("/keys").status() == 200
    expect with_token("eve", "123456789012345").get("/keys").status() == 401
  })
}

test "the data that an earlier release saved, and the cursors that it gave, still work" {
  with_saved_data(saved_with_retractions, () => {
    expect figures() == [(14_400, 7200, 1, 0, 0.25), (14_400, 7200, 0, 0, 0)]
    for (path, cursor, field, second) in [
      ("/noise", "WN78H6cGR0hGIEAA.11fe27c2", "level", "1.500000"),
      ("/outages", "hxgqA6cGR0hGIEAApwZHSRyz5AA.e8756ede", "start", "2026-01-01T03:00:00.000Z"),
      ("/detections", "GotRAqcGR0nzR4gAgGE.6ba12109", "retraction.reason", "wind"),
      ("/searches", "htUse6cGR0hGIEAAgGE.f65fed73", "retraction.by", "lead"),
      ("/keys", "BylKU2Fubg.43b3bf43", "name", "pipeline"),
    ] {
      expect pages_of(lead(), "{path}?limit=1", field, after: cursor) == [second]
    }
  })
}
