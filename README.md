# Quakes Above the Noise

An HTTP service that works out a planetary lander's quake rates from only the hours when a quake of each size could have been heard.

The pipeline posts noise levels and outages, and researchers append detections. A strength band is *listening* whenever there's a noise reading, there's no outage, and the noise times its signal-to-noise ratio is at most the band's weakest strength. The lead sets a shared ratio, and may give any band its own. The band's rate is its quakes in that time, divided by that time.

Noise arrives long before anyone has looked through it for quakes, so researchers also post *searches*. Each says that every quake of at least its `min_strength` that could be heard in its time has been appended. A moment is *searched* for a band if an unretracted search includes it, and that search's `min_strength` is at most the band's. Once the lead sets `searched_only`, a band is listening only at such moments.

## Running it

    stet build
    export LEAD_TOKEN=$(od -An -N24 -tx1 /dev/urandom | tr -d ' \n')
    tmp/main &

`LEAD_TOKEN` is the lead's bearer token, of at least 16 bytes. It's taken exactly as given, so it mustn't end in a newline. The server listens on `HOST` and `PORT` (127.0.0.1 and 8080), and keeps its data in the folder `DATA` (./data). If it's reached by a domain name, list that in `HOSTS`.

The lead issues keys, and sets the bands, the calendar and what counts:

    api() { token=$1 path=$2; shift 2; curl -s -H "Authorization: Bearer $token" "127.0.0.1:8080$path" "$@"; }
    key() { api $LEAD_TOKEN /keys --json "{\"name\": \"$1\", \"role\": \"$2\"}" | sed 's/.*"token":"\([^"]*\)".*/\1/'; }
    PIPELINE=$(key pipeline pipeline) ANN=$(key ann researcher) GIL=$(key gil guest)

    api $LEAD_TOKEN /bands -X PUT --json '{"signal_to_noise": 2, "bands": [
      {"name": "small", "min_strength": 2}, {"name": "large", "min_strength": 20}]}'
    api $LEAD_TOKEN /calendar -X PUT --json '{"day_seconds": 88775.244,
      "midnight": "2026-01-01T00:00:00Z", "year_start": "2026-01-01T00:00:00Z", "seasons": [
      {"name": "spring", "days": 193.3}, {"name": "summer", "days": 178.6},
      {"name": "autumn", "days": 142.7}, {"name": "winter", "days": 154}]}'
    api $LEAD_TOKEN /counting -X PUT --json '{"searched_only": true}'

Then come a calm morning with an outage, a windy afternoon, a quake, and a search that gets as far as 15:00:

    api $PIPELINE /noise --json '{"readings": [
      {"start": "2026-01-01T06:00:00Z", "end": "2026-01-01T12:00:00Z", "level": 0.8},
      {"start": "2026-01-01T12:00:00Z", "end": "2026-01-01T18:00:00Z", "level": 7.5}]}'
    api $PIPELINE /outages --json '{"outages": [{"start": "2026-01-01T07:00:00Z", "end": "2026-01-01T09:00:00Z"}]}'
    api $ANN /detections --json '{"name": "S0001a", "time": "2026-01-01T10:15:00Z", "strength": 4.2}'
    api $ANN /searches --json '{"name": "sol1", "start": "2026-01-01T06:00:00Z", "end": "2026-01-01T15:00:00Z", "min_strength": 2}'
    api $GIL /rates

Small quakes could be heard for 4 hours, and large ones for 10, of which 3 are still to be searched:

    {"searched_only":true,"total":[
      {"band":"small","min_strength":2.000000,"listening_seconds":14400.000000,"unsearched_seconds":0.000000,"quakes":1,"left_out":0,"quakes_per_hour":0.25},
      {"band":"large","min_strength":20.000000,"listening_seconds":25200.000000,"unsearched_seconds":10800.000000,"quakes":0,"left_out":0,"quakes_per_hour":0}],
     "below_bands":0,"groups":[]}

`quakes_per_hour` is per 3,600 seconds of listening, and is `null` if there was none. `left_out` counts the band's quakes that came while it wasn't listening. `unsearched_seconds` is the time that's quiet enough for the band, outside every outage and not searched for it. While `searched_only` is false, as it is at first, that time is part of `listening_seconds`. With `?by=season`, `?by=hour` or `?by=season_and_hour`, `groups` has the same figures for each, as in `{"season":"spring","hour":9,"bands":[…]}`. Local hours are 24ths of the lead's day, from 0 to 23.

`below_bands` counts the unretracted detections in the window that are weaker than every band, as one is after a slip in units. They're in no other figure. Noise, outages, searches, `searched_only` and `by` make no difference to it, and groups don't have it.

### Giving a band its own ratio

A band's `signal_to_noise` takes the place of the shared one, for both its listening time and its quakes. Here small quakes are picked out closer to the noise, and large ones still follow the shared ratio:

    api $LEAD_TOKEN /bands -X PUT --json '{"signal_to_noise": 4, "bands": [
      {"name": "small", "min_strength": 2, "signal_to_noise": 1.25}, {"name": "large", "min_strength": 20}]}'

The reply and `GET /bands` show a ratio on just the bands that have their own. Each `PUT` replaces the whole setting, so a band that's sent without its ratio, or with `null`, goes back to the shared one.

A stronger band never has less listening time than a weaker one, so a setting gets 400 if some noise level would be quiet enough for a weaker band and not for a stronger one. Above, small bears noise up to 2 / 1.25 = 1.6, so large's ratio can be at most 20 / 1.6 = 12.5. The error's `field`, such as `bands[1]`, is the weakest band that needs quieter noise than the band just below it, counting from 0, and its message names both.

## Routes

| Route | Who | What |
|-|-|-|
| `GET /rates?from&to&by` | any key | Each band's rate |
| `GET /bands/:name/intervals?from&to&limit` | any key | When a band was listening. For more, pass `next_from` as `from` |
| `GET /bands/:name/unsearched?from&to&limit` | any key | What's still to be searched for a band, in the same form |
| `GET /noise`, `/outages`, `/detections`, `/searches` `?from&to&limit&cursor` | any key | What was posted. For more, pass `next` as `cursor` |
| `GET /bands`, `GET /calendar`, `GET /counting` | any key | The lead's settings |
| `POST /noise`, `POST /outages` | pipeline | Adds up to 10,000, in up to 2 MB. A repeat is skipped |
| `DELETE /noise?from&to` | pipeline | Removes the noise inside a window of up to 31 days, and keeps the rest of each reading. It handles 10,000 readings at a time, earliest first. Repeat it while `has_more` |
| `DELETE /outages?start&end` | pipeline | Removes one outage |
| `POST /detections` | researcher | Appends a detection. A repeat gets 200 in place of 201 |
| `POST /searches` | researcher | Appends a search. A repeat gets 200 in place of 201 |
| `POST /detections/:name/retraction`, `POST /searches/:name/retraction` | its author, lead | Takes it out of the rates, given `{"reason": "…"}` |
| `PUT /bands`, `PUT /calendar`, `PUT /counting` | lead | Replaces a setting |
| `POST /keys`, `GET /keys?limit&cursor`, `DELETE /keys/:name` | lead | Issues, lists and revokes keys. A token is shown only once |
| `GET /healthz` | anyone | Whether the server is ready |

Times are RFC 3339, kept to the microsecond. An interval includes its start and not its end, and a read's `from` and `to` are optional. An error is `{"error": code, "message": …}`. On every route but `/healthz`, a query name that the route doesn't take gets 400 `bad_request`, with that name as `field`.

A list's `cursor` is empty or left out for the first page, and `next` is `null` on the last. A cursor still works after a restart, with another window or limit, and after its row is removed. One that's damaged, or is another list's, gets 400 `bad_request`, with `field` `cursor`.

[NOTES.md](NOTES.md) has the finer rules.

## Limits

- A posted reading lasts at most 31 days (2,678,400 seconds), or its batch gets 400 `too_long`. There's no landing time, so a short reading with a wrong date in the past isn't caught.
- The window of `DELETE /noise` lasts at most 31 days too, or it gets 400 `too_long`. A longer correction takes several windows, even for a longer reading that's already stored. A short window with a wrong date isn't caught, and its removal can't be undone.
- Removed noise comes back if its batch is posted again, so the pipeline mustn't replay a batch that it has since corrected.
- A search vouches for its whole span, even for noise that's posted or corrected afterwards, or for an outage that's removed. If that time needs another look, retract the search. A search lasts at most 31 days too.
- A search also vouches for its whole span under any ratio that's set later, since the service can't know how deep into the noise a researcher looked. So lowering a ratio can add listening time that nobody searched, and lower a rate with no `unsearched_seconds` to show it. **Before lowering a ratio,** shared or a band's own, the lead should ask whether each search went that deep, and retract those that didn't. Their authors can then post new ones for just the time that they did search, which `GET /bands/:name/intervals` helps to find while the old ratio is still set. The noisier time then shows as unsearched.
- Two detections are one quake only at exactly the same time, so that a close aftershock is accepted. One quake that's picked twice, 50 ms apart, counts twice until one pick is retracted.
- A report covers up to about 16 million readings, which is thirty years of one a minute. Past that it gets 507, so ask for a shorter window.
- A key's name is a person, who keeps their detections and searches when their key is replaced. Whoever is given a researcher's key under an old name may retract that name's detections and searches.

## How sure it is

**Proved,** for any window, bands and calendar, and any data that the routes could have stored.

Here, a band *could be heard* at a moment that has a quiet enough reading and no outage. "Quiet enough" goes by the band's own ratio if it has one, and otherwise by the shared one. The band is *listening* at those moments, or just at the searched ones if `searched_only` is true.

Reports, in the total and in each group:
- Every band is there, with its own name and `min_strength`.
- `listening_seconds` is exactly the time in the window when the band was listening, to the microsecond.
- `unsearched_seconds` is exactly the time in the window when it could be heard but isn't searched for. Turning `searched_only` on takes just that much off its listening time, and doesn't change `unsearched_seconds`.
- `quakes` counts each unretracted detection in the band and the window once, if it came while the band was listening. `left_out` counts the ones that came while it wasn't.
- `quakes_per_hour` is `quakes` divided by the listening hours, to about 14 digits. It's unknown exactly when there's no listening time.
- A stronger band never has less listening time than a weaker one.
- With `searched_only` true, a band that nobody has searched for in the window has no listening time, no `quakes` and an unknown rate.
- Each group has just the time and the quakes of its own season and local hour. The groups' listening times and `quakes` add up to the total's.
- Once for the whole report, `below_bands` is exactly the number of unretracted detections in the window that are weaker than the weakest band. With the total's `quakes` and `left_out`, it adds up to all of the window's unretracted detections.
- `GET /rates` answers with that report, for the `from`, `to` and `by` that it was given. Once the bands are set, making a report without `by` is never refused. Once the calendar is set too, a split is never refused if the window, or the mission's readings from first to last, span less than 200,000 local days.

Lists of intervals:
- `GET /bands/:name/intervals` gives exactly the time when that band was listening, from `from` up to `next_from`, or up to `to` on the last page. `/unsearched` does the same for its unsearched time.
- An unbroken stretch inside the window is always one interval.

Changes to the data:
- Removing noise changes no level or figure outside its window, and no detection, search, outage or setting. It never stretches or joins readings, and its `removed` and `has_more` are right.
- `DELETE /noise` starts such a removal only for the window that was asked for, and never if that's longer than 31 days. That it accepts a shorter one is only tested.
- No route saves a reading that overlaps another.
- No route saves a reading of over 31 days, unless it's part of one that was already stored.
- No route removes a detection or a search, or changes it, except to retract it once. Only its author or the lead can do that, in their own name.

Ratios:
- The check that `PUT /bands` uses refuses ratios exactly when they clash, which means that some level would be quiet enough for a band and not for the one just above it. It finds the weakest such pair, and otherwise passes the setting on unchanged. Two bands that both follow the shared ratio never clash. Turning that answer into the reply is only tested.

The claims to read first are on `report` in src/reports.stet, and in `State.rules` in src/state/rules.stet.

**Where the proofs stop:**
- They begin at a request that has been read and signed in, and end at the reply's record, before it's JSON.
- It's only tested that a route accepts a valid request, saves what was posted or retracted, and hands the proved functions the latest saved data.
- They take the store's library on trust, and assume that only this server has written the data.
- They're about the requests that finish. They don't say that one won't panic, or run out of time or memory.

**Checked on every write:** that each role changes only its own kind of data, that a detection or a search is appended in its researcher's own name, that a search lasts at most 31 days, that the recorded noise doesn't shrink by more than 31 days, and that the caller's key hasn't been revoked. Overlaps, lengths, rewrites and retractions are checked then too, as well as being proved.

**Only tested:**
- That what's posted is what's stored, reading the query, and the JSON that's sent. Generated missions are posted to the server, and every field of its reports is compared with a model that looks at one second at a time.
- The lists of noise, outages, detections, searches and keys, with their windows and paging, and the routes that remove noise and outages. That includes that a removal takes the earliest readings first, and leaves each end of a reading in one piece.
- That a damaged cursor, or another list's, is refused. A cursor ends in a 32-bit checksum, so random damage could get past about once in four billion times.
- That a query name that a route doesn't take is refused, and changes nothing. The test finds every route by itself, and tries each role.
- Sign-in and who may read what. Nobody but the lead can tell who else holds a key, unless that holder has signed a detection or a search, and no token is saved or logged.
- The limits, at their edges: five minutes ahead of the clock, 31 days for a posted reading (even a repeat), a search or a removal, 10,000 rows at a time, 200,000 local days, and most of the sizes in NOTES.md.
- That a quake isn't in the catalog twice, which searches are repeats, and that accepted detections and searches outlast crashes and disk faults.
- That `PUT /counting` sets the switch, and that it's off in data that was saved before there was one.
- That `PUT /bands` saves and shows each band's ratio, that it answers a bad ratio or a clash with 400 and saves nothing, that a clash's `field` and message name the right bands, and that bands which were saved before they could have ratios follow the shared one.
- Size. test/long_mission.py runs a year of one reading a minute, and slow/ten_years.sh runs ten, with 20,000 searches, which mustn't double a report's time, and with a ratio on each of 32 bands, which mustn't add half to it. A page of either list of intervals costs the same however much of the mission comes after it, and skips the noise in a long stretch that the searches rule out.
