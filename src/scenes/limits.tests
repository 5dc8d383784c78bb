// The limits on values that several routes share.
import json
import time
import server/scenarios
import ../main { with_server }
import ./requests {
  detect, detection_body, enroll, hour, noise, post_noise, post_search, remove_noise, retract,
  search_body, set_bands, set_calendar, small,
}
import ./samples { Team, five_calm_hours, set_up }

with scenarios

test "a time may be five minutes ahead of the clock, and no more" {
  with_server(() => {
    (pipeline, ann) = (enroll("pipeline", "pipeline"), enroll("ann", "researcher"))
    (lead_time, is_accepted) = each((299s, true), (301s, false))
    moment = time.format(Clock.now() + lead_time)
    reading = json.object().put("start", Clock.now() - 1h).put("end", moment).put("level", 1)
    for reply in [
      post_noise(pipeline, [reading.finish()]),
      ann.post("/detections", detection_body("a", moment, 5)),
      ann.post("/searches", search_body("a", time.format(Clock.now() - 1h), moment, 2)),
    ] {
      expect if is_accepted {
        reply.status() < 300
      } else {
        reply.text_at("error") == "in_the_future"
      }
    }

    for list in ["/noise", "/detections", "/searches"] {
      expect ann.get(list).int_at("items.size") == Int(is_accepted)
    }
  })
}

test "a reading, a search and a removal that are too long are all told the limit" {
  with_server(() => {
    Team { pipeline, ann, .. } = set_up(five_calm_hours)
    for refused in [
      post_noise(pipeline, [noise(-745, 0, 1)]),
      post_search(ann, "a", -745, 0, 2),
      remove_noise(pipeline, hour(-745), hour(0)),
    ] {
      expect refused.text_at("message").ends_with("lasts more than 31 days")
    }
  })
}

test "each limit on a size or a number takes its last value and refuses the next" {
  with_server(() => {
    ann = enroll("ann", "researcher")
    for extra, status in [200, 400] {
      bands = List.filled_by(32 + extra, i => "\{\"name\":\"b{i}\",\"min_strength\":{i}}")
      expect set_bands(bands).status() == status
      expect set_bands([small], ratio: ["0.001", "0.0011"][extra]).status() == status
      expect set_bands([small], ratio: ["1000000", "1000000.001"][extra]).status() == status
      for strength in [
        ["0.000001", "0.0000011"][extra],
        ["1000000000", "1000000000.000001"][extra],
      ] {
        expect set_bands(["\{\"name\":\"b\",\"min_strength\":{strength}}"]).status() == status
      }

      seasons = List.filled_by(24 + extra, i => "\{\"name\":\"s{i}\",\"days\":1}")
      expect set_calendar(60, "[{seasons.join(",")}]").status() == status
      expect set_calendar(50_000_000 + extra).status() == status
      for days in [["0.1", "0.099"][extra], ["100000", "100000.001"][extra]] {
        expect set_calendar(60, "[\{\"name\":\"s\",\"days\":{days}}]").status() == status
      }

      name = "n".repeat(64)
      expect detect(ann, "n".repeat(64 + extra), extra, 5).status() == [201, 400][extra]
      expect retract(ann, :detections, name, "r".repeat(1000 + extra)).status() == status
    }
  })
}
