// The data that scenes start from.
import json
import time
import server/scenarios { TestClient }
import ../helpers { at }
import ../missions { Mission, bands_with }
import ./requests {
  AnyLevel, detect, detection_body, enroll, large, lead, noise, period, post_noise, post_outages,
  post_search, retract, search_body, set_bands, set_calendar, set_counting, small,
}

// All of a sample is on the first day of 2026.
pub data Sample {
  readings: List<(Int, Int, AnyLevel)>,  // from one hour to another, at a level
  outages: List<(Int, Int)> = [],
  quakes: List<(Text, Text, AnyLevel)>,             // a name, a time of day and a strength
  searches: List<(Text, Int, Int, AnyLevel)> = [],  // a name, two hours and a `min_strength`
}

pub const five_calm_hours = Sample { readings: [(0, 5, 0.5)], quakes: [("a", "02:00", 4)] }

pub const partly_searched = Sample { ..five_calm_hours, searches: [("a", 0, 3, 2)] }

pub const ten_calm_hours = Sample {
  readings: [(0, 10, 0.5)],
  quakes: [("a", "02:00", 4), ("b", "08:00", 4)],
}

pub const calm_then_windy = Sample {
  readings: [(0, 6, 0.5), (6, 10, 7.5)],
  outages: [(1, 2)],
  quakes: [
    ("q0", "00:30", 4),
    ("q3", "03:00", 4),
    ("q4", "04:00", 30),
    ("q5", "05:00", 4),
    ("q8", "08:00", 30),
  ],
}

pub const rising_noise = Sample {
  readings: [(0, 2, 0.5), (2, 4, 1.6), (4, 6, 4), (6, 10, 7.5)],
  outages: [(1, 2)],
  quakes: [
    ("q0", "00:30", 4),
    ("q2", "02:30", 4),
    ("q3", "03:30", 4),
    ("q5", "05:00", 30),
    ("q8", "08:00", 30),
  ],
}

// Ann and Bo are researchers.
pub data Team { pipeline: TestClient, ann: TestClient, bo: TestClient, guest: TestClient }

// Posts the sample, with Ann as the author of its quakes and searches. The bands are `small` and
// `large`, at a ratio of 2. A year is one day of 24 hours, whose first season ends at 03:00.
pub fn set_up(sample: Sample) -> Team {
  (pipeline, ann) = (enroll("pipeline", "pipeline"), enroll("ann", "researcher"))
  _ = set_bands([small, large])
  _ = set_calendar(86_400, `[{"name":"early","days":0.125},{"name":"late","days":0.875}]`)
  _ = post_noise(pipeline, sample.readings.map(((start, end, level)) => noise(start, end, level)))
  _ = post_outages(pipeline, sample.outages.map(((start, end)) => period(start, end)))
  for (name, time_of_day, strength) in sample.quakes {
    _ = ann.post("/detections", detection_body(name, "2026-01-01T{time_of_day}:00Z", strength))
  }

  for (name, start, end, min_strength) in sample.searches {
    _ = post_search(ann, name, start, end, min_strength)
  }

  Team { pipeline, ann, bo: enroll("bo", "researcher"), guest: enroll("gil", "guest") }
}

pub fn detect_faint_quakes(ann: TestClient) {
  _ = (detect(ann, "b", 3, 0.004), detect(ann, "c", 7, 1.999999), detect(ann, "d", 8, 2))
}

// Posts a mission, and returns it without the quakes that are refused for repeating a time.
pub fn post_mission(mission: Mission) -> Mission {
  (pipeline, ann) = (enroll("pipeline", "pipeline"), enroll("ann", "researcher"))
  setup = [
    set_bands(bands_with([none; 3]).map(band => json.encode(band))),
    lead().put("/calendar", json.encode(mission.calendar())),
    set_counting(mission.searched_only),
    post_noise(pipeline, mission.readings().reversed().map(reading => json.encode(reading))),
    post_outages(pipeline, mission.outages.map(outage => json.encode(outage.span()))),
  ]

  expect setup.all(reply => reply.status() == 200)
  wanted = bands_with(mission.wanted_ratios).map(band => json.encode(band))
  expect set_bands(wanted).status() == if mission.has_refused_ratios() { 400 } else { 200 }

  for index, look in mission.searches {
    (start, end) = (time.format(at(look.start)), time.format(at(look.start + look.length)))
    body = search_body("s{index}", start, end, AnyLevel(look.min_strength))
    expect ann.post("/searches", body).status() == 201
    if look.is_retracted { expect retract(ann, :searches, "s{index}").status() == 200 }
  }

  var posted = Mission { ..mission, quakes: [] }
  for index, quake in mission.quakes {
    body = detection_body("q{index}", time.format(at(quake.second)), AnyLevel(quake.strength))
    reply = ann.post("/detections", body)
    is_repeat = posted.quakes.any(other => other.second == quake.second and not other.is_retracted)
    expect reply.status() == if is_repeat { 409 } else { 201 }
    if is_repeat { continue }
    if quake.is_retracted { expect retract(ann, :detections, "q{index}").status() == 200 }
    posted.quakes.push(quake)
  }

  posted
}
