// Posting noise readings and outages.
import tasks
import server/scenarios
import ../main { saved_before_length_limit, with_saved_data, with_server }
import ./replies { figures, refusal }
import ./requests { enroll, hour, noise, period, post_noise, post_outages, reading_body }
import ./samples { partly_searched, set_up, ten_calm_hours }

with scenarios

test "a repeated reading is skipped, and a batch with an overlap is refused whole" {
  with_server(() => {
    pipeline = enroll("pipeline", "pipeline")
    expect post_noise(pipeline, [noise(4, 6, 1), noise(2, 4, 5)]).int_at("added") == 2
    expect post_noise(pipeline, [noise(4, 6, 1), noise(6, 7, 1)]).int_at("added") == 1

    for clash in [noise(4, 6, 2), noise(1, 3, 5), noise(3, 4, 5), noise(0, 8, 1), noise(9, 11, 1)] {
      refused = post_noise(pipeline, [noise(10, 12, 1), clash])
      expect refused.status() == 409 and refused.text_at("field") == "readings[1]"
    }

    expect pipeline.get("/noise").int_at("items.size") == 3
  })
}

test "a reading can't be empty, negative or in the future" {
  with_server(() => {
    pipeline = enroll("pipeline", "pipeline")
    for bad in [noise(1, 1, 1), noise(2, 1, 1), noise(1, 2, -1), noise(1, 1_000_000, 1)] {
      expect post_noise(pipeline, [bad]).status() == 400
    }
  })
}

test "of two overlapping readings that are sent at once, only one is kept" {
  with_server(() => {
    pipeline = enroll("pipeline", "pipeline")
    statuses = simulate(only: [], () => {
      tasks.map_index(2, i => post_noise(pipeline, [noise(i, i + 2, 1)]).status())
    })

    expect statuses.has(200) and statuses.has(409)
  })
}

// A calm reading that ends where the ten hours begin.
fn noise_since(start: Str) -> Text { reading_body(start, hour(0), "0.5") }

test "a reading that wrongly starts in 1970 is refused" {
  with_server(() => {
    pipeline = set_up(ten_calm_hours).pipeline
    reply = post_noise(pipeline, [noise_since("1970-01-01T00:00:00Z")])
    expect figures()[0] == (36_000, 36_000, 2, 0, 0.2)
    expect refusal(reply) == "400 too_long readings[0]"
  })
}

test "a reading may last 31 days and no more, and an outage any time" {
  with_server(() => {
    pipeline = set_up(ten_calm_hours).pipeline
    batch = [noise(10, 11, 0.5), noise_since("2025-11-30T23:59:59.999999Z")]
    expect refusal(post_noise(pipeline, batch)) == "400 too_long readings[1]"
    expect figures()[0].0 == 36_000

    expect post_noise(pipeline, [noise_since("2025-12-01T00:00:00Z")]).int_at("added") == 1
    expect figures()[0].0 == 2_714_400
    year = `{"start":"2024-01-01T00:00:00Z","end":"2025-01-01T00:00:00Z"}`
    expect post_outages(pipeline, [year]).int_at("added") == 1
  })
}

test "a reading's length is judged after the future, and before a repeat or an overlap" {
  with_saved_data(saved_before_length_limit, () => {
    pipeline = enroll("pipeline", "pipeline")
    for long in [noise_since("1970-01-01T00:00:00Z"), noise(5, 1000, 1)] {
      expect refusal(post_noise(pipeline, [long])) == "400 too_long readings[0]"
    }

    expect refusal(post_noise(pipeline, [noise(5, 1_000_000, 1)]))
      == "400 in_the_future readings[0].end"
  })
}

test "a level with more than six decimal places is refused, however it's written" {
  with_server(() => {
    pipeline = set_up(partly_searched).pipeline
    for level in ["2.5e-10", "0.30000000000000004", "0.0000011"] {
      refused = post_noise(pipeline, [reading_body(hour(5), hour(6), level)])
      expect refusal(refused) == "400 bad_request readings[0].level"
    }

    expect post_noise(pipeline, [reading_body(hour(5), hour(6), "1e-6")]).int_at("added") == 1
    expect pipeline.get("/noise").json_at("items.1.level") == "0.000001"
    expect figures()[0] == (21_600, 10_800, 1, 0, 1.0 / 6.0)
  })
}

test "an empty batch adds nothing" {
  with_server(() => {
    pipeline = set_up(partly_searched).pipeline
    expect post_noise(pipeline, []).body == `{"added":0}`
    expect post_outages(pipeline, []).body == `{"added":0}`
  })
}

test "outages may overlap or be planned, and each is removed by itself" {
  with_server(() => {
    pipeline = enroll("pipeline", "pipeline")
    outages = [period(0, 9), period(1, 2), period(1, 2), period(5, 6), period(8, 1_000_000)]
    expect post_outages(pipeline, outages).int_at("added") == 4
    expect post_outages(pipeline, [period(3, 3)]).status() == 400

    window = "/outages?from={hour(2)}&to={hour(8)}"
    expect pipeline.get(window).json_at("items") == "[{period(0, 9)},{period(5, 6)}]"
    expect pipeline.delete("/outages?start={hour(0)}&end={hour(8)}").status() == 404
    expect pipeline.delete("/outages?start={hour(0)}&end={hour(9)}").status() == 204
    expect pipeline.get(window).json_at("items") == "[{period(5, 6)}]"
  })
}
