// Query names that a route doesn't take.
import server/scenarios { anonymous }
import ../main { with_server }
import ./replies { figures, has_noise, refusal }
import ./requests { detection_body, hour, lead, noise }
import ./samples { Team, set_up, ten_calm_hours }

with scenarios

test "a misnamed window or option isn't answered as if it had been left out" {
  with_server(() => {
    guest = set_up(ten_calm_hours).guest
    for (path, name) in [
      ("/rates?start={hour(0)}&end={hour(4)}", "start"),
      ("/rates?season=spring", "season"),
      ("/rates?By=hour", "By"),
      ("/rates?x", "x"),
      ("/bands?limit=1", "limit"),
      ("/bands/small/intervals?cursor=a", "cursor"),
    ] {
      expect refusal(guest.get(path)) == "400 bad_request {name}"
    }

    expect guest.get("/rates?").body == guest.get("/rates").body
    expect figures()[0] == (36_000, 36_000, 2, 0, 0.2)
    for window in ["from={hour(0)}&to={hour(4)}", "&%74o={hour(4)}&"] {
      expect figures(window)[0] == (14_400, 14_400, 1, 0, 0.25)
    }
  })
}

test "a write with an option that it doesn't have changes nothing" {
  with_server(() => {
    Team { pipeline, ann, guest, .. } = set_up(ten_calm_hours)
    dry_run = pipeline.delete("/noise?from={hour(0)}&to={hour(10)}&dry_run=true")
    expect has_noise([noise(0, 10, 0.5)])
    expect refusal(dry_run) == "400 bad_request dry_run"

    detection = detection_body("c", hour(3), 4)
    expect refusal(ann.post("/detections?force=1", detection)) == "400 bad_request force"
    expect ann.get("/detections").int_at("items.size") == 2

    expect anonymous().get("/healthz?x=1").status() == 200
    expect anonymous().get("/rates?x=1").status() == 401
    expect guest.get("/keys?x=1").status() == 403
  })
}

// The query names that a route takes, from README.md. A new route takes none until it's added here.
pub table names_taken(route: Str) -> Str {
  "GET /rates"      => "from to by"
  "GET /bands/:name/intervals" or "GET /bands/:name/unsearched" => "from to limit"
  "GET /noise" or "GET /outages" or "GET /detections" or "GET /searches" => "from to limit cursor"
  "GET /keys"       => "limit cursor"
  "DELETE /noise"   => "from to"
  "DELETE /outages" => "start end"
  else              => ""
}

table roles_served(route: Str) -> Str {
  "POST /noise" or "POST /outages" or "DELETE /noise" or "DELETE /outages" => "pipeline"
  "POST /detections" or "POST /searches" => "researcher"
  "POST /detections/:name/retraction" or "POST /searches/:name/retraction" => "researcher lead"
  "PUT /bands" or "PUT /calendar" or "PUT /counting" => "lead"
  "POST /keys" or "GET /keys" or "DELETE /keys/:name" => "lead"
  else                                   => "guest researcher pipeline lead"
}

// The requests have no body and no right names, so the wrong name has to be what's reported first.
test "every route refuses each name that it doesn't take, once it has let the caller in" {
  set_time_limit(120s)
  with_server(() => {
    Team { pipeline, ann, guest, .. } = set_up(ten_calm_hours)
    clients = [("guest", guest), ("researcher", ann), ("pipeline", pipeline), ("lead", lead())]
    before = scenarios.stored_rows()
    name = each("from", "to", "start", "end", "by", "limit", "cursor", "name", "From", "to.x")
    for (method, pattern) in scenarios.served_routes() {
      route = "{method} {pattern}"
      if pattern == "/healthz" or names_taken(route).words().has(name) { continue }
      for path in scenarios.fill_in_path(pattern, ["a", "gil", "small", "no.name"]) {
        for target in ["{path}?{name}", "{path}?{name}={hour(1)}"] {
          expect anonymous().call(method, target, "").status() == 401
          for (role, client) in clients {
            reply = client.call(method, target, "")
            if roles_served(route).words().has(role) {
              expect refusal(reply) == "400 bad_request {name}"
            } else {
              expect reply.status() == 403
            }
          }
        }
      }
    }

    expect scenarios.stored_rows() == before
  })
}
