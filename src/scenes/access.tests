// Keys, and what each role may do.
import tasks
import server/access_test { Customer }
import server/request_search
import server/scenarios { anonymous, kill, set_disk_fault, start, wait }
import server/two_worlds
import ../main { with_server }
import ./requests {
  detect, enroll, holder, hour, large, lead, lead_token, noise, period, post_noise, post_outages,
  post_search, remove_noise, retract, set_bands, set_calendar, set_counting, small, with_token,
}

with scenarios

test "only the lead issues keys, and they outlast a crash" {
  with_server(() => {
    ann = enroll("ann", "researcher")
    kill()
    start([])
    expect ann.post("/keys", holder("bo", "guest")).status() == 403
    expect anonymous().post("/keys", holder("bo", "guest")).status() == 401
    expect with_token("eve", "a-token-nobody-issued").post("/keys", holder("bo", "guest")).status()
      == 401
  })
}

test "a key can't take a name that's in use, or the lead's role" {
  with_server(() => {
    _ = enroll("ann", "researcher")
    expect lead().post("/keys", holder("ann", "guest")).status() == 409
    expect lead().post("/keys", holder("lead", "guest")).status() == 409
    expect lead().post("/keys", holder("bo", "lead")).status() == 400
    expect lead().post("/keys", holder("b/o", "guest")).status() == 400
  })
}

test "the lead lists keys in pages, and a revoked key stops working" {
  with_server(() => {
    (ann, _) = (enroll("ann", "researcher"), enroll("bo", "guest"))
    first = lead().get("/keys?limit=1")
    expect first.json_at("items") == `[{"name":"ann","role":"researcher"}]`
    second = lead().get("/keys?cursor={first.text_at("next")}")
    expect second.body == `{"items":[{"name":"bo","role":"guest"}],"next":null}`

    expect ann.get("/keys").status() == 403
    expect lead().delete("/keys/ann").status() == 204
    expect lead().delete("/keys/ann").status() == 404
    _ = enroll("ann", "researcher")
    expect ann.get("/keys").status() == 401
  })
}

// Sign-in only sees what has reached the disk. So while the revocation is being saved, Ann's
// request gets in, and it's `check_caller` that has to stop it.
test "a key that's revoked while its request is running saves nothing" {
  with_server(() => {
    ann = enroll("ann", "researcher")
    set_disk_fault(:slow(2s))
    (revocation, reply) = tasks.all(
      () => lead().delete("/keys/ann"),
      () => {
        wait(500ms)
        detect(ann, "a", 1, 5)
      },
    )

    expect revocation.status() == 204
    expect reply.status() == 401 and reply.text_at("error") == "key_revoked"
    expect lead().get("/detections").int_at("items.size") == 0
  })
}

test "a token is shown once, and is never saved or logged" {
  with_server(() => {
    token = lead().post("/keys", holder("ann", "researcher")).text_at("token")
    ann = with_token("ann", token)
    replies = [
      detect(ann, "a", 1, 5),
      ann.get("/keys"),
      lead().get("/keys"),
      retract(lead(), :detections, "a"),
    ]
    expect scenarios.count_writes_containing("researcher") > 0  // so that the search below can work
    for secret in [token, lead_token] {
      expect not replies.any(reply => reply.contains(secret))
      expect scenarios.count_writes_containing(secret) == 0
      expect not scenarios.server_log(0).any(line => line.contains(secret))
    }
  })
}

test "nobody but the lead can tell who else holds a key" {
  set_time_limit(120s)
  two_worlds.run(with_server, worlds => {
    outsiders = ["guest", "researcher", "pipeline"].map(role => enroll(role, role))
    _ = (set_bands([small]), set_calendar(88_775), detect(outsiders[1], "a", 1, 5))
    _ = worlds.secretly(
      owner: lead(),
      outsiders: outsiders + [anonymous()],
      () => lead().post("/keys", holder("reviewer", "guest")),
    )

    for outsider in outsiders + [anonymous()] { _ = post_noise(outsider, [noise(0, 2, 1)]) }
  })
}

// One team with a key for each role, and some data for each route to work on.
fn set_up_customer(name: Str) -> Customer {
  (pipeline, researcher) = (enroll("{name}-pipeline", "pipeline"), enroll(name, "researcher"))
  (guest, leaver) = (enroll("{name}-guest", "guest"), enroll("{name}-leaver", "researcher"))
  first = 10 * (access_test.names.find_where(each => each == name) else panic("an unknown team"))
  _ = (set_bands([small, large]), set_calendar(88_775), set_counting(true))
  _ = post_noise(pipeline, [noise(first, first + 4, 1), noise(first + 4, first + 5, 1)])
  _ = remove_noise(pipeline, hour(first + 4), hour(first + 5))
  _ = post_outages(pipeline, [period(first, first + 1)])
  _ = pipeline.delete("/outages?start={hour(first)}&end={hour(first + 1)}")
  _ = post_outages(pipeline, [period(first, first + 1)])  // so that the removal can be tried again
  _ = (detect(researcher, "{name}-a", first + 2, 5), detect(researcher, "{name}-b", first + 3, 5))
  _ = retract(researcher, :detections, "{name}-b")
  _ = post_search(researcher, "{name}-a", first, first + 3, 2)
  _ = post_search(researcher, "{name}-b", first, first + 4, 20)
  _ = retract(researcher, :searches, "{name}-b")
  _ = (guest.get("/bands/small/intervals"), guest.get("/bands/small/unsearched"))
  _ = lead().delete("/keys/{name}-leaver")
  Customer {
    people: [lead(), pipeline, researcher, guest],
    refused: [
      (guest, "POST PUT DELETE /*"),
      (guest, "/keys/*"),
      (researcher, "POST PUT DELETE /* except /detections/* /searches/*"),
      (researcher, "/keys/*"),
      (pipeline, "POST PUT DELETE /* except /noise /outages"),
      (pipeline, "/keys/*"),
      (
        lead(),
        "POST DELETE /* except /keys/* /detections/:name/retraction /searches/:name/retraction",
      ),
      (leaver, "/* except /healthz"),
    ],
  }
}

// This finds every route by itself, including any that are added later.
test "each role is refused whatever isn't its job" {
  set_time_limit(5m)
  access_test.run(with_server, set_up_customer, [:shared("/*")])
}

test "no sequence of requests breaks a rule or gets a 500" (seed: request_search.Seed) {
  set_time_limit(5m)
  request_search.run(with_server, seed, set_up_customer)
}
