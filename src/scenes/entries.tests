// Appending detections and searches.
import tasks
import time
import server/scenarios
import ../main { with_server }
import ./replies { figures, refusal }
import ./requests {
  AnyLevel, EntryList, detect, detection_body, enroll, hour, lead, post_search, retract,
  search_body,
}
import ./samples { Team, partly_searched, set_up, ten_calm_hours }

with scenarios

test "a quake is in the catalog once, and the catalog is in order of time" {
  with_server(() => {
    (ann, bo) = (enroll("ann", "researcher"), enroll("bo", "researcher"))
    expect detect(ann, "a", 5, 10).status() == 201
    repeat = detect(bo, "a", 5, 10)
    expect repeat.status() == 200 and repeat.text_at("added_by") == "ann"
    expect detect(bo, "a", 5, 11).text_at("error") == "name_taken"
    expect detect(bo, "a", 6, 10).text_at("error") == "name_taken"
    expect detect(bo, "b", 5, 11).text_at("error") == "duplicate"
    expect detect(bo, "b", 1_000_000, 11).text_at("error") == "in_the_future"
    expect detect(bo, "b", 3, 11).status() == 201

    listed = ann.get("/detections")
    expect listed.int_at("items.size") == 2 and listed.text_at("items.0.name") == "b"
    expect ann.get("/detections?from={hour(3)}&to={hour(5)}").int_at("items.size") == 1
  })
}

test "a quake's time is compared to the microsecond, however it's written" {
  with_server(() => {
    ann = set_up(partly_searched).ann
    leap = ann.post("/detections", detection_body("b", "2025-12-31T23:59:60Z", 4))
    expect leap.status() == 201 and leap.text_at("time") == "2026-01-01T00:00:00.000Z"
    for taken in ["2026-01-01T01:00:00+01:00", "2026-01-01T02:00:00.0000009Z"] {
      refused = ann.post("/detections", detection_body("c", taken, 4))
      expect refused.status() == 409 and refused.text_at("error") == "duplicate"
    }

    next = ann.post("/detections", detection_body("c", "2026-01-01T02:00:00.000001Z", 4))
    expect next.status() == 201 and figures()[0] == (18_000, 7200, 3, 0, 0.6)
  })
}

test "one quake that two researchers enter at once is in the catalog once" {
  with_server(() => {
    researchers = [enroll("ann", "researcher"), enroll("bo", "researcher")]
    statuses = simulate(only: [], () => {
      tasks.map_index(2, i => detect(researchers[i], "q{i}", 1, 5).status())
    })

    expect statuses.sorted() == [201, 409]
    expect lead().get("/detections").int_at("items.size") == 1
  })
}

// This runs many times, each with a crash, a power loss or a disk fault at a different point.
test "whatever fails, an accepted detection is kept and a retry doesn't add it twice" {
  with_server(() => {
    ann = enroll("ann", "researcher")
    replies = simulate(() => tasks.map_index(3, i => detect(ann, "q{i}", i, 10)))
    for i, reply in replies {
      retry = detect(ann, "q{i}", i, 10).status()
      expect retry == 200 or (retry == 201 and reply.end is not :status(201))
    }

    expect ann.get("/detections").int_at("items.size") == 3
  })
}

test "a search is stored once, whoever repeats it, and its name is its own" {
  with_server(() => {
    (ann, bo) = (enroll("ann", "researcher"), enroll("bo", "researcher"))
    _ = detect(ann, "a", 1, 5)
    posted = post_search(ann, "a", 0, 4, 2)
    expect posted.status() == 201
    added = "\"added_by\":\"ann\",\"added_at\":{posted.json_at("added_at")}"
    expect posted.body == search_body("a", hour(0), hour(4), 2).replace("}", ",{added}}")
    expect time.parse(posted.text_at("added_at")) is some(when)
      and Clock.now() - 1m < when <= Clock.now()

    repeat = post_search(bo, "a", 0, 4, 2)
    expect repeat.status() == 200 and repeat.body == posted.body
    for (start, end, strength) in [(1, 4, 2), (0, 5, 2), (0, 4, 3)] {
      clash = post_search(ann, "a", start, end, AnyLevel(strength))
      expect clash.status() == 409 and clash.text_at("error") == "name_taken"
    }

    expect post_search(bo, "twin", 0, 4, 2).status() == 201
    expect bo.get("/searches").json_at("items.0") == posted.body
  })
}

test "a search from another role, or with a bad field, saves nothing" {
  with_server(() => {
    Team { pipeline, ann, guest, .. } = set_up(ten_calm_hours)
    for other in [lead(), pipeline, guest] {
      expect post_search(other, "s", 0, 4, 2).status() == 403
    }

    for bad in [
      post_search(ann, "s", 4, 4, 2),
      post_search(ann, "s", 4, 0, 2),
      post_search(ann, "s", 0, 4, -0.000001),
      post_search(ann, "s", 0, 4, 1_000_000_000.000001),
      post_search(ann, "s".repeat(65), 0, 4, 2),
    ] {
      expect bad.status() == 400
    }

    forced = ann.post("/searches?force=1", search_body("s", hour(0), hour(4), 2))
    expect refusal(forced) == "400 bad_request force"
    expect ann.get("/searches").int_at("items.size") == 0
  })
}

test "a search may last 31 days, which is judged after the future and before its name" {
  with_server(() => {
    ann = enroll("ann", "researcher")
    long = search_body("s", "2025-11-30T23:59:59.999999Z", hour(0), 2)
    endless = search_body("s", hour(0), "9999-01-01T00:00:00Z", 2)
    for (strength, status) in [(2, 201), (3, 409)] {
      expect refusal(ann.post("/searches", long)) == "400 too_long end"
      expect refusal(ann.post("/searches", endless)) == "400 in_the_future end"
      month = search_body("s", "2025-12-01T00:00:00Z", hour(0), AnyLevel(strength))
      expect ann.post("/searches", month).status() == status
    }

    expect ann.get("/searches?from=2025-12-31T23:59:59.999999Z").int_at("items.size") == 1
    expect ann.get("/searches?from={hour(0)}").int_at("items.size") == 0
  })
}

test "a search that two researchers post at once is stored once, as the first one's" {
  with_server(() => {
    researchers = [enroll("ann", "researcher"), enroll("bo", "researcher")]
    replies = simulate(only: [], () => {
      tasks.map_index(2, i => post_search(researchers[i], "s", 0, 4, 2))
    })

    expect replies.map(reply => reply.status()).sorted() == [200, 201]
    expect replies.all(reply => lead().get("/searches").json_at("items") == "[{reply.body}]")
  })
}

test "whatever fails, an accepted search is kept and a retry doesn't add it twice" {
  with_server(() => {
    ann = enroll("ann", "researcher")
    replies = simulate(() => tasks.map_index(3, i => post_search(ann, "s{i}", 0, 4, 2)))
    for i, reply in replies {
      retry = post_search(ann, "s{i}", 0, 4, 2).status()
      expect retry == 200 or (retry == 201 and reply.end is not :status(201))
    }

    expect ann.get("/searches").int_at("items.size") == 3
  })
}

test "a name that's taken is refused with the reason, and after a time in the future" {
  with_server(() => {
    Team { ann, bo, .. } = set_up(partly_searched)
    (list, noun, body) = each(
      (EntryList.detections, "detection", detection_body("a", hour(2), 5)),
      (EntryList.searches, "search", search_body("a", hour(0), hour(3), 3)),
    )

    for standing in ["different", "retracted"] {
      refused = bo.post("/{list.name}", body)
      expect refused.status() == 409 and refused.text_at("error") == "name_taken"
      expect refused.text_at("message") == "a {standing} {noun} has that name"
      expect retract(ann, list, "a").status() == 200
    }

    early = bo.post("/{list.name}", body.replace("2026", "9999"))
    expect early.status() == 400 and early.text_at("error") == "in_the_future"
  })
}
