// Removing noise, to correct it.
import json
import tasks
import server/scenarios { kill, start }
import ../helpers { at }
import ../main { saved_before_length_limit, with_saved_data, with_server }
import ../missions { Length, Mission, Second }
import ../spans { Reading, Span }
import ./replies { figures, has_noise, refusal, sent_report }
import ./requests { enroll, hour, noise, post_noise, remove_noise }
import ./samples { Team, five_calm_hours, partly_searched, post_mission, set_up, ten_calm_hours }

with scenarios

test "readings that overlap a window are listed, and can be removed to correct them" {
  with_server(() => {
    pipeline = enroll("pipeline", "pipeline")
    _ = post_noise(pipeline, [noise(0, 2, 1), noise(2, 4, 1), noise(4, 6, 1), noise(6, 8, 1)])
    listed = pipeline.get("/noise?from={hour(3)}&to={hour(6)}")
    expect listed.int_at("items.size") == 2 and listed.text_at("items.0.start") == hour(2)
    expect pipeline.get("/noise?from={hour(3)}&to={hour(3)}").status() == 400

    expect pipeline.delete("/noise").status() == 400
    expect remove_noise(pipeline, hour(3), hour(6)).body == `{"removed":2,"has_more":false}`
    expect post_noise(pipeline, [noise(2, 6, 9)]).status() == 409
    expect post_noise(pipeline, [noise(3, 6, 9)]).int_at("added") == 1
  })
}

test "removing the middle of a reading leaves both of its ends" {
  with_server(() => {
    pipeline = set_up(ten_calm_hours).pipeline
    expect remove_noise(pipeline, hour(4), hour(6)).body == `{"removed":1,"has_more":false}`
    expect has_noise([noise(0, 4, 0.5), noise(6, 10, 0.5)])
    expect figures()[0] == (28_800, 28_800, 2, 0, 0.25)

    kill()
    start([])
    expect figures()[0] == (28_800, 28_800, 2, 0, 0.25)
    expect remove_noise(pipeline, hour(4), hour(6)).body == `{"removed":0,"has_more":false}`
  })
}

test "what a removal leaves are ordinary readings, with room for a correction between them" {
  with_server(() => {
    pipeline = set_up(ten_calm_hours).pipeline
    _ = remove_noise(pipeline, hour(4), hour(6))
    refused = post_noise(pipeline, [noise(0, 10, 0.5)])
    expect refused.status() == 409 and refused.text_at("error") == "overlap"
    expect post_noise(pipeline, [noise(0, 4, 0.5)]).int_at("added") == 0
    expect post_noise(pipeline, [noise(4, 6, 7.5)]).int_at("added") == 1
    expect figures()[0] == (28_800, 28_800, 2, 0, 0.25)
    expect figures()[1] == (36_000, 36_000, 0, 0, 0)
  })
}

test "a removal trims the readings at its ends, and counts each that lost time" {
  with_server(() => {
    pipeline = set_up(ten_calm_hours).pipeline
    _ = post_noise(pipeline, [noise(10, 12, 7.5), noise(12, 14, 1)])
    expect remove_noise(pipeline, hour(8), hour(13)).int_at("removed") == 3
    expect has_noise([noise(0, 8, 0.5), noise(13, 14, 1)])
    expect figures()[0] == (32_400, 32_400, 1, 1, 1.0 / 9.0)
    expect remove_noise(pipeline, hour(14), hour(15)).int_at("removed") == 0
  })
}

test "removed noise comes back if it's posted again" {
  with_server(() => {
    pipeline = set_up(partly_searched).pipeline
    expect figures()[0] == (18_000, 7200, 1, 0, 0.2)
    _ = remove_noise(pipeline, hour(0), hour(5))
    expect figures()[0] == (0, 0, 0, 1, none)
    expect post_noise(pipeline, [noise(0, 5, 0.5)]).body == `{"added":1}`
    expect figures()[0] == (18_000, 7200, 1, 0, 0.2)
  })
}

test "two removals from one reading at once each take just their own time" {
  with_server(() => {
    pipeline = set_up(ten_calm_hours).pipeline
    counts = simulate(only: [], () => {
      tasks.map_index(
        2,
        i => remove_noise(pipeline, hour(3 + 2 * i), hour(4 + 2 * i)).int_at("removed"),
      )
    })

    expect counts == [1, 1]
    expect has_noise([noise(0, 3, 0.5), noise(4, 5, 0.5), noise(6, 10, 0.5)])
  })
}

test "a removal's window may last 31 days and no more, whether or not a reading is in it" {
  with_server(() => {
    Team { pipeline, ann, .. } = set_up(five_calm_hours)
    for (from, to) in [
      ("2016-01-01T04:00:00Z", hour(5)),
      ("2025-12-01T00:59:59.999999Z", hour(1)),
      ("2024-01-01T00:00:00Z", "2025-01-01T00:00:00Z"),
    ] {
      reply = remove_noise(pipeline, from, to)
      expect figures()[0] == (18_000, 18_000, 1, 0, 0.2)
      expect refusal(reply) == "400 too_long to"
      expect remove_noise(ann, from, to).status() == 403
      expect refusal(remove_noise(pipeline, to, from)) == "400 bad_request to"
    }

    expect remove_noise(pipeline, "2025-12-01T01:00:00Z", hour(1)).body
      == `{"removed":1,"has_more":false}`
    expect figures()[0] == (14_400, 14_400, 1, 0, 0.25)
  })
}

test "a stored reading of decades still opens and counts, and can be trimmed to any length" {
  set_time_limit(120s)
  with_saved_data(saved_before_length_limit, () => {
    pipeline = enroll("pipeline", "pipeline")
    expect figures()[0].0 == 1_767_261_600
    expect remove_noise(pipeline, "2000-01-01T00:00:00Z", "2000-01-02T00:00:00Z").int_at("removed")
      == 1
    kill()
    start([])
    expect figures()[0].0 == 1_767_175_200

    // Each window has one piece, except the one with a piece on either side of that day.
    (month, hours_since_1970) = (31 * 24, 490_896)
    for from in -hours_since_1970..-1 by month {
      to = min(from + month, -1)
      pieces = if hour(from) < "2000" < hour(to) { 2 } else { 1 }
      expect remove_noise(pipeline, hour(from), hour(to)).int_at("removed") == pieces
    }

    expect figures()[0].0 == 39_600
  })
}

test "a stored reading of decades doesn't excuse a longer window" {
  with_saved_data(saved_before_length_limit, () => {
    pipeline = enroll("pipeline", "pipeline")
    expect refusal(remove_noise(pipeline, "1970-01-01T00:00:00Z", hour(-1))) == "400 too_long to"
    expect figures()[0].0 == 1_767_261_600
    expect remove_noise(pipeline, "2025-12-01T00:00:00Z", hour(0)).int_at("removed") == 1
    expect figures()[0].0 == 1_764_583_200
  })
}

// The readings that a removal should leave, and how many lose time, found one second at a time.
fn expected_removal(mission: Mission, window: Span) -> (List<Reading>, Int) {
  var left = List<Reading>(), removed = 0
  for reading in mission.readings() {
    var has_lost_time = false, is_in_piece = false
    for second in reading.start.seconds()..reading.end.seconds() {
      is_kept = at(second) < window.start or at(second) >= window.end
      if not is_kept {
        has_lost_time = true
      } else if is_in_piece {
        left[left.size - 1].end = at(second + 1)
      } else {
        left.push(helpers.reading(second, second + 1, reading.level))
      }

      is_in_piece = is_kept
    }

    removed += Int(has_lost_time)
  }

  (left, removed)
}

test "a removal takes just its window's time, and changes no figure on either side of it" (
  planned: Mission,
  from: Second,
  length: Length,
) {
  set_time_limit(120s)
  with_server(() => {
    (mission, pipeline) = (post_mission(planned), enroll("corrector", "pipeline"))
    window = helpers.span(from, from + length)
    sides = ["to={window.start}", "from={window.end}"].map(side => "by=season&{side}")
    before = sides.map(query => sent_report(query))

    (left, removed) = expected_removal(mission, window)
    expect remove_noise(pipeline, "{window.start}", "{window.end}").body
      == "\{\"removed\":{removed},\"has_more\":false}"
    expect pipeline.get("/noise").json_at("items") == json.encode(left)
    expect sides.map(query => sent_report(query)) == before
  })
}
