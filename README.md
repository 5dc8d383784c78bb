# Quakes Above the Noise

An HTTP service that works out a planetary lander's quake rates from only the hours when a quake of each size could have been heard.

The pipeline posts noise levels and outages, and researchers append detections. A strength band is *listening* whenever there's a noise reading, there's no outage, and the noise times the lead's signal-to-noise ratio is at most the band's weakest strength. The band's rate is its quakes in that time, divided by that time.

## Running it

    stet build
    export LEAD_TOKEN=$(od -An -N24 -tx1 /dev/urandom | tr -d ' \n')
    tmp/main &

`LEAD_TOKEN` is the lead's bearer token, of at least 16 bytes. The server listens on `HOST` and `PORT` (127.0.0.1 and 8080), and keeps its data in the folder `DATA` (./data). If it's reached by a domain name, list that in `HOSTS`.

The lead issues keys, and sets the bands and the calendar:

    api() { token=$1 path=$2; shift 2; curl -s -H "Authorization: Bearer $token" "127.0.0.1:8080$path" "$@"; }
    key() { api $LEAD_TOKEN /keys --json "{\"name\": \"$1\", \"role\": \"$2\"}" | sed 's/.*"token":"\([^"]*\)".*/\1/'; }
    PIPELINE=$(key pipeline pipeline) ANN=$(key ann researcher) GIL=$(key gil guest)

    api $LEAD_TOKEN /bands -X PUT --json '{"signal_to_noise": 2, "bands": [
      {"name": "small", "min_strength": 2}, {"name": "large", "min_strength": 20}]}'
    api $LEAD_TOKEN /calendar -X PUT --json '{"day_seconds": 88775.244,
      "midnight": "2026-01-01T00:00:00Z", "year_start": "2026-01-01T00:00:00Z", "seasons": [
      {"name": "spring", "days": 193.3}, {"name": "summer", "days": 178.6},
      {"name": "autumn", "days": 142.7}, {"name": "winter", "days": 154}]}'

Then come a calm morning with an outage, a windy afternoon and a quake:

    api $PIPELINE /noise --json '{"readings": [
      {"start": "2026-01-01T06:00:00Z", "end": "2026-01-01T12:00:00Z", "level": 0.8},
      {"start": "2026-01-01T12:00:00Z", "end": "2026-01-01T18:00:00Z", "level": 7.5}]}'
    api $PIPELINE /outages --json '{"outages": [{"start": "2026-01-01T07:00:00Z", "end": "2026-01-01T09:00:00Z"}]}'
    api $ANN /detections --json '{"name": "S0001a", "time": "2026-01-01T10:15:00Z", "strength": 4.2}'
    api $GIL /rates

Small quakes could be heard for 4 hours, and large ones for 10:

    {"total":[
      {"band":"small","min_strength":2.000000,"listening_seconds":14400.000000,"quakes":1,"left_out":0,"quakes_per_hour":0.25},
      {"band":"large","min_strength":20.000000,"listening_seconds":36000.000000,"quakes":0,"left_out":0,"quakes_per_hour":0}],
     "groups":[]}

`quakes_per_hour` is per 3,600 seconds of listening, and is `null` if there was none. `left_out` counts the band's quakes that came while it wasn't listening. With `?by=season`, `?by=hour` or `?by=season_and_hour`, `groups` has the same figures for each, as in `{"season":"spring","hour":9,"bands":[…]}`. Local hours are 24ths of the lead's day, from 0 to 23.

## Routes

| Route | Who | What |
|-|-|-|
| `GET /rates?from&to&by` | any key | Each band's rate |
| `GET /bands/:name/intervals?from&to&limit` | any key | When a band was listening. For more, pass `next_from` as `from` |
| `GET /noise`, `/outages`, `/detections` `?from&to&limit&cursor` | any key | What was posted. For more, pass `next` as `cursor` |
| `GET /bands`, `GET /calendar` | any key | The lead's settings |
| `POST /noise`, `POST /outages` | pipeline | Adds up to 10,000, in up to 2 MB. A repeat is skipped |
| `DELETE /noise?from&to` | pipeline | Removes the readings that overlap the window, 10,000 at a time. Repeat it while `has_more` |
| `DELETE /outages?start&end` | pipeline | Removes one outage |
| `POST /detections` | researcher | Appends a detection. A repeat gets 200 in place of 201 |
| `POST /detections/:name/retraction` | its author, lead | Takes it out of the rates, given `{"reason": "…"}` |
| `PUT /bands`, `PUT /calendar` | lead | Replaces a setting |
| `POST /keys`, `GET /keys`, `DELETE /keys/:name` | lead | Issues, lists and revokes keys. A token is shown only once |
| `GET /healthz` | anyone | Whether the server is ready |

Times are RFC 3339, kept to the microsecond. An interval includes its start and not its end, and a read's `from` and `to` are optional. An error is `{"error": code, "message": …}`. [NOTES.md](NOTES.md) has the finer rules.

## How sure it is

**Proved,** for any readings, outages and detections that a report is given:
- A band's intervals are exactly the moments of the window that have a quiet enough reading and no outage, and its listening time is the length of that time, with none counted twice.
- A band's count is exactly the unretracted detections of its strength that came at such a moment.
- A stronger band never has less listening time than a weaker one, in the total or in any group.
- A rate is unknown exactly when there's no listening time.
- The groups' listening times and counts add up to the total's.
- No route removes a detection or changes it, except to retract it once. This takes the store's library on trust.

**Checked on every write:** that readings never overlap, and that each role changes only its own kind of data.

**Only tested:**
- Fetching a window's rows from the store, which season and hour the time and the quakes go to, and `left_out`. These are compared with a model that looks at one second at a time.
- The division itself, the JSON that's sent, paging, sign-in and who may read what.
- That a quake isn't in the catalog twice, and that accepted detections outlast crashes and disk faults.
- Size. test/long_mission.py runs a year of one reading a minute, and slow/ten_years.sh runs ten.
