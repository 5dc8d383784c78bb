// Lists, their pages and their cursors.
import json { Json }
import sim
import time
import server/scenarios { TestClient, kill, start }
import ../main { with_server }
import ./queries { names_taken }
import ./replies { pages_of, refusal }
import ./requests {
  detect, enroll, hour, lead, noise, period, post_noise, post_outages, post_search, reading_body,
  remove_noise, retract,
}
import ./samples { Team, detect_faint_quakes, five_calm_hours, partly_searched, set_up }

with scenarios

test "paging gives each reading in the window once" {
  with_server(() => {
    pipeline = enroll("pipeline", "pipeline")
    _ = post_noise(pipeline, List.filled_by(7, i => noise(2 * i, 2 * i + 2, 1)))
    expect pages_of(pipeline, "/noise?from={hour(3)}&to={hour(12)}&limit=2", "start")
      == ["{hour(2)} {hour(4)}", "{hour(6)} {hour(8)}", hour(10)]
  })
}

test "paging gives each outage in the window once, even if some start together" {
  with_server(() => {
    pipeline = enroll("pipeline", "pipeline")
    outside = [period(0, 3), period(1, 2), period(12, 13)]
    inside = [period(0, 4), period(0, 20), period(5, 6), period(5, 7), period(5, 8)]
    _ = (post_outages(pipeline, outside), post_outages(pipeline, inside))
    expect pages_of(pipeline, "/outages?from={hour(3)}&to={hour(12)}&limit=2", "end")
      == ["{hour(4)} {hour(20)}", "{hour(6)} {hour(7)}", hour(8)]
  })
}

test "paging gives each detection in the window once, even if two have one time" {
  with_server(() => {
    ann = enroll("ann", "researcher")
    _ = (
      detect(ann, "wrong", 4, 50),
      retract(ann, :detections, "wrong"),
      detect(ann, "fixed", 4, 5),
    )
    for at_hour in [2, 3, 10, 11, 12] { _ = detect(ann, "q{at_hour}", at_hour, 5) }
    expect pages_of(ann, "/detections?from={hour(3)}&to={hour(12)}&limit=2", "name")
      == ["q3 fixed", "wrong q10", "q11"]
  })
}

test "paging gives each search in the window once, by start and then name" {
  with_server(() => {
    ann = enroll("ann", "researcher")
    outside = [("ended", 0, 3), ("short", 1, 2), ("later", 12, 13)]
    inside = [("z", 5, 6), ("x", 5, 8), ("y", 5, 7), ("long", -700, 20), ("a", 11, 14)]
    for (name, start, end) in outside { _ = post_search(ann, name, start, end, 2) }
    for (name, start, end) in inside { _ = post_search(ann, name, start, end, 2) }
    expect pages_of(ann, "/searches?from={hour(3)}&to={hour(12)}&limit=2", "name")
      == ["long x", "y z", "a"]
  })
}

test "a page has 1,000 items, unless its limit asks for up to 10,000" {
  set_time_limit(120s)
  with_server(() => {
    pipeline = set_up(partly_searched).pipeline
    first = time.parse(hour(6)) else panic("that's a time")
    _ = post_noise(pipeline, List.filled_by(1000, i => {
      reading_body("{first + 2s * i}", "{first + 2s * i + 1s}", "0.5")
    }))

    for (path, next) in [
      ("/noise", "next"),
      ("/bands/small/intervals", "next_from"),
      ("/bands/small/unsearched", "next_from"),
    ] {
      page = pipeline.get(path)
      expect page.int_at("items.size") == 1000 and page.json_at(next) != "null"
      if next == "next_from" { expect page.text_at(next) == "2026-01-01T06:33:18.000Z" }

      whole = pipeline.get("{path}?limit=10000")
      expect whole.int_at("items.size") == 1001 and whole.json_at(next) == "null"
      for limit in [0, 10_001] {
        expect refusal(pipeline.get("{path}?limit={limit}")) == "400 bad_request limit"
      }
    }
  })
}

const bad_cursor = "400 bad_request cursor"

test "a cursor outlasts a restart and a new window or limit, and a damaged one is refused" {
  with_server(() => {
    ann = set_up(five_calm_hours).ann
    detect_faint_quakes(ann)
    first = ann.get("/detections?limit=1")
    expect first.int_at("items.size") == 1 and first.text_at("items.0.name") == "a"
    next = first.text_at("next")

    kill()
    start([])
    expect pages_of(ann, "/detections?limit=2", "name", next) == ["b c", "d"]
    expect pages_of(ann, "/detections?from={hour(7)}", "name", next) == ["c d"]
    for damaged in ["zzz", "null", next[..next.size - 1], "{next}x"] {
      expect refusal(ann.get("/detections?cursor={damaged}")) == bad_cursor
    }

    expect ann.get("/detections?limit=1&cursor=").body == first.body
    expect refusal(ann.get("/detections?cursor=zzz&from={hour(2)}&to={hour(1)}"))
      == "400 bad_request to"
  })
}

const paged_lists = ["/noise", "/outages", "/detections", "/searches", "/keys"]

// Gives each list three items or more. Detections and searches have the same names and times, so
// that their cursors are as alike as they can be. Returns the pipeline.
fn set_up_lists() -> TestClient {
  Team { pipeline, ann, .. } = set_up(five_calm_hours)
  _ = post_noise(pipeline, [noise(5, 6, 0.5), noise(6, 7, 0.5)])
  _ = post_outages(pipeline, [period(0, 5), period(5, 6), period(6, 7)])
  detect_faint_quakes(ann)
  for (name, start) in [("a", 2), ("b", 3), ("c", 7)] { _ = post_search(ann, name, start, 8, 2) }

  pipeline
}

fn next_of(path: Str, cursor: Str = "") -> Text {
  lead().get("{path}?limit=1&cursor={cursor}").text_at("next")
}

test "a cursor works on its own list alone, even after its row is removed" {
  with_server(() => {
    pipeline = set_up_lists()
    for own in paged_lists {
      next = next_of(own)
      for path in paged_lists {
        reply = lead().get("{path}?limit=1&cursor={next}")
        if path == own {
          expect reply.json_at("items.0") == lead().get(path).json_at("items.1")
        } else {
          expect refusal(reply) == bad_cursor
        }
      }
    }

    third = next_of("/noise", next_of("/noise"))
    expect remove_noise(pipeline, hour(5), hour(6)).int_at("removed") == 1
    expect lead().get("/noise?cursor={third}").json_at("items") == "[{noise(6, 7, 0.5)}]"
  })
}

// What a slip at one place could make of a cursor, if a character is typed by mistake.
fn slips(cursor: Str, place: Int, typed: Char) -> List<Text> {
  (head, tail) = (cursor[..place], cursor[place..])
  rest = tail.last_bytes(max(tail.size - 1, 0))
  ["{head}", "{tail}", "{head}{rest}", "{head}{typed}{rest}", "{head}{typed}{tail}"]
}

// This finds every route that takes a cursor, including any that are added later.
fn served_lists() -> List<Text> {
  routes = scenarios.served_routes()
  routes
    .filter(((method, path)) => names_taken("{method} {path}").words().has("cursor"))
    .map(((_, path)) => path)
}

test "no list gives a page for a cursor that it didn't give" (typed: Char, junk: Text) {
  set_time_limit(120s)
  with_server(() => {
    _ = set_up_lists()
    lists = served_lists()
    expect lists.sorted() == paged_lists.map(path => Text(path)).sorted()
    path = lists[Sim.below(lists.size)]
    next = next_of(path)
    others = lists.map(other => next_of(other))
    for sent in slips(next, Sim.below(next.size + 1), typed) + others + [junk, next + junk] {
      if sent == next or sent.is_empty() { continue }
      expect refusal(lead().get("{path}?cursor={sent.percent_encode()}")) == bad_cursor
    }
  })
}

data SentPage is Json { items: List<json.RawJson>, next: Text? }

fn items_of(query: Str) -> List<Text> {
  json.decode_strict<SentPage>(lead().get(query).body).items.map(item => Text(item.text()))
}

test "under any other window, a cursor gives just that window's items that come after it" {
  with_server(() => {
    _ = set_up_lists()
    path = each("/noise", "/outages", "/detections", "/searches")
    windows = [
      "",
      "from={hour(3)}",
      "from={hour(6)}",
      "to={hour(5)}",
      "from={hour(1)}&to={hour(8)}",
    ]
    whole = items_of(path)
    for first_window in windows {
      first = lead().get("{path}?limit=1&{first_window}")
      if first.json_at("next") == "null" { continue }
      place = whole.find(first.json_at("items.0")) else panic("it's in the whole list")
      for window in windows {
        expect items_of("{path}?cursor={first.text_at("next")}&{window}")
          == items_of("{path}?{window}").filter(item => whole[place + 1..].has(item))
      }
    }
  })
}
