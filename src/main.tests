// Starts the real server on a simulated network, disk and clock, for the tests in scenes/.
import server/scenarios { start }
import ./scenes/requests { lead_token, with_token }

with scenarios

pub fn with_server(scene: fn()) {
  scenarios.run(main, settings: ["LEAD_TOKEN={lead_token}"], scene)
}

// Earlier releases saved these. The first has `ten_calm_hours` and a reading from 1970 up to them,
// the second has `calm_then_windy`, and the third has `rising_noise`.
pub const saved_before_length_limit = embed "../test/saved_before_length_limit/"
pub const saved_before_searches = embed "../test/saved_before_searches/"
pub const saved_before_own_ratios = embed "../test/saved_before_own_ratios/"

pub fn with_saved_data(files: [(Str, [u8])], scene: fn()) {
  scenarios.run(main, autostart: false, () => {
    for (name, contents) in files { scenarios.write_file("data/{name}", contents) }
    start(["LEAD_TOKEN={lead_token}"])
    scene()
  })
}

test "the server won't start without a lead's token of 16 bytes" {
  scenarios.run(main, autostart: false, () => {
    for setting in ["", "LEAD_TOKEN=123456789012345"] {
      refused = scenarios.run_command(setting)
      expect refused.exit_code == 2 and refused.stderr.contains("LEAD_TOKEN")
    }

    start(["LEAD_TOKEN=1234567890123456"])
    expect with_token("lead", "1234567890123456").get("/keys").status() == 200
    expect with_token("eve", "123456789012345").get("/keys").status() == 401
  })
}
