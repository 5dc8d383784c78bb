# Quakes Above the Noise

This is an HTTP service for the team of a planetary lander. It works out quake rates from only the hours when a quake of each size could have been heard, so that a windy afternoon doesn't pass for a time with few quakes.

The team's data pipeline posts noise levels and outages, and its researchers append the quakes that they detect. The team's lead divides quakes into *bands* by strength, and sets the calendar. Guest scientists then ask for each band's rate, in total or by season and local hour.

A band *could be heard* whenever there's a noise reading, there's no outage, and the noise times the band's signal-to-noise ratio is at most its weakest strength. The lead sets a shared ratio, and may give any band its own. At first, all of that time is the band's *listening* time. The band's rate is its quakes in its listening time, divided by that time.

Noise arrives long before anyone has looked through it for quakes, so researchers also post *searches*. Each says that every quake of at least its `min_strength` that could be heard in its time has been appended. A moment is *searched* for a band if an unretracted search includes it, and that search's `min_strength` is at most the band's. Once the lead sets `searched_only`, a band is listening only when it could be heard and is searched for.

## Running it

Build the server, start it with a token for the lead, and wait until it's ready:

    stet build
    export LEAD_TOKEN=$(od -An -N24 -tx1 /dev/urandom | tr -d ' \n')
    tmp/main &
    until curl -sf 127.0.0.1:8080/healthz; do sleep 1; done

`LEAD_TOKEN` is the lead's bearer token, of at least 16 bytes. It's taken exactly as given, so it mustn't end in a newline. The server listens on `HOST` and `PORT` (127.0.0.1 and 8080), and keeps its data in the folder `DATA` (./data). If it's reached by a domain name, list that in `HOSTS`.

The lead issues keys, and sets the bands, the calendar and what counts:

    api() { token=$1 path=$2; shift 2; curl -s -H "Authorization: Bearer $token" "127.0.0.1:8080$path" "$@"; }
    key() { api $LEAD_TOKEN /keys --json "{\"name\": \"$1\", \"role\": \"$2\"}" | sed 's/.*"token":"\([^"]*\)".*/\1/'; }
    PIPELINE=$(key pipeline pipeline) ANN=$(key ann researcher) GIL=$(key gil guest)

    api $LEAD_TOKEN /bands -X PUT --json '{"signal_to_noise": 2, "bands": [
      {"name": "small", "min_strength": 2}, {"name": "large", "min_strength": 20}]}'
    api $LEAD_TOKEN /calendar -X PUT --json '{"day_seconds": 88775.244,
      "midnight": "2026-01-01T00:00:00Z", "year_start": "2026-01-01T00:00:00Z", "seasons": [
      {"name": "spring", "days": 193.3}, {"name": "summer", "days": 178.6},
      {"name": "autumn", "days": 142.7}, {"name": "winter", "days": 154}]}'
    api $LEAD_TOKEN /counting -X PUT --json '{"searched_only": true}'

Then come a calm morning with an outage, a windy afternoon, a quake, and a search that gets as far as 15:00. Last, a guest asks for the rates:

    api $PIPELINE /noise --json '{"readings": [
      {"start": "2026-01-01T06:00:00Z", "end": "2026-01-01T12:00:00Z", "level": 0.8},
      {"start": "2026-01-01T12:00:00Z", "end": "2026-01-01T18:00:00Z", "level": 7.5}]}'
    api $PIPELINE /outages --json '{"outages": [{"start": "2026-01-01T07:00:00Z", "end": "2026-01-01T09:00:00Z"}]}'
    api $ANN /detections --json '{"name": "S0001a", "time": "2026-01-01T10:15:00Z", "strength": 4.2}'
    api $ANN /searches --json '{"name": "sol1", "start": "2026-01-01T06:00:00Z", "end": "2026-01-01T15:00:00Z", "min_strength": 2}'
    api $GIL /rates

Small quakes could be heard for 4 hours, and large ones for 10, of which 3 are still to be searched:

    {"searched_only":true,"total":[
      {"band":"small","min_strength":2.000000,"listening_seconds":14400.000000,"unsearched_seconds":0.000000,"quakes":1,"left_out":0,"quakes_per_hour":0.25},
      {"band":"large","min_strength":20.000000,"listening_seconds":25200.000000,"unsearched_seconds":10800.000000,"quakes":0,"left_out":0,"quakes_per_hour":0}],
     "below_bands":0,"groups":[]}

`quakes_per_hour` is per 3,600 seconds of listening, and is `null` if there was none. `left_out` counts the band's quakes that came while it wasn't listening. `unsearched_seconds` is the time that's quiet enough for the band, outside every outage and not searched for it. While `searched_only` is false, as it is at first, that time is part of `listening_seconds`. With `?by=season`, `?by=hour` or `?by=season_and_hour`, `groups` has the same figures for each, as in `{"season":"spring","hour":9,"bands":[…]}`. Local hours are 24ths of the lead's day, from 0 to 23.

`below_bands` counts the unretracted detections in the window that are weaker than every band, as one is after a slip in units. They're in no other figure. Noise, outages, searches, `searched_only` and `by` make no difference to it, and groups don't have it.

### Giving a band its own ratio

A band's `signal_to_noise` takes the place of the shared one, for both its listening time and its quakes. Here small quakes are picked out closer to the noise, and large ones still follow the shared ratio:

    api $LEAD_TOKEN /bands -X PUT --json '{"signal_to_noise": 4, "bands": [
      {"name": "small", "min_strength": 2, "signal_to_noise": 1.25}, {"name": "large", "min_strength": 20}]}'

The reply and `GET /bands` show a ratio on just the bands that have their own. Each `PUT` replaces the whole setting, so a band that's sent without its ratio, or with `null`, goes back to the shared one.

A stronger band never has less listening time than a weaker one, so a setting gets 400 if some noise level would be quiet enough for a weaker band and not for a stronger one. Above, small bears noise up to 2 / 1.25 = 1.6, so large's ratio can be at most 20 / 1.6 = 12.5. The error's `field`, such as `bands[1]`, is the weakest band that needs quieter noise than the band just below it, counting from 0, and its message names both.

## Before you post real data

**Keep a quake's own signal out of the noise level.** A quake is judged by the reading that covers its time. If the pipeline lets a quake raise that level, the quake can drown itself out, so the largest quakes go to `left_out` and their rate comes out too low. To mend that, remove those readings and post corrected ones.

**Choose a unit in which six decimal places are enough, and round to them.** Noise levels and strengths are amplitudes in one unit, not decibels, and run from 0 to a billion. The service doesn't round, so `0.30000000000000004` gets 400. So does a level of `2.5e-10`, and the message only says that it's out of range. If that's in meters per second, send it in nanometers per second, as `0.25`.

**Allow enough memory.** The server keeps the whole mission in memory, and each report needs more while it runs, in proportion to the readings in its window. These peaks were measured with one reading a minute, 32 bands, and reports on the whole mission by season and hour:

| Mission | No report | One report | Four at once | Eight at once |
|-|-|-|-|-|
| 1 year | 30 MB | 60 MB | 150 MB | 190 MB |
| 10 years | 210 MB | 470 MB | 1.2 GB | 2.2 GB |
| 30 years | 580 MB | 1.3 GB | 3.6 GB | 6.5 GB |

## Routes

| Route | Who | What |
|-|-|-|
| `GET /rates?from&to&by` | any key | Each band's rate |
| `GET /bands/:name/intervals?from&to&limit` | any key | When a band was listening. For more, pass `next_from` as `from` |
| `GET /bands/:name/unsearched?from&to&limit` | any key | What's still to be searched for a band, in the same form |
| `GET /noise`, `/outages`, `/detections`, `/searches` `?from&to&limit&cursor` | any key | What was posted. For more, pass `next` as `cursor` |
| `GET /bands`, `GET /calendar`, `GET /counting` | any key | The lead's settings |
| `POST /noise`, `POST /outages` | pipeline | Adds up to 10,000, in up to 2 MB. A repeat is skipped |
| `DELETE /noise?from&to` | pipeline | Removes the noise inside a window of up to 31 days, and keeps the rest of each reading. It handles 10,000 readings at a time, earliest first. Repeat it while `has_more` |
| `DELETE /outages?start&end` | pipeline | Removes one outage |
| `POST /detections` | researcher | Appends a detection. A repeat gets 200 in place of 201 |
| `POST /searches` | researcher | Appends a search. A repeat gets 200 in place of 201 |
| `POST /detections/:name/retraction`, `POST /searches/:name/retraction` | its author, lead | Takes it out of the rates, given `{"reason": "…"}` |
| `PUT /bands`, `PUT /calendar`, `PUT /counting` | lead | Replaces a setting |
| `POST /keys`, `GET /keys?limit&cursor`, `DELETE /keys/:name` | lead | Issues, lists and revokes keys. A token is shown only once |
| `GET /healthz` | anyone | Whether the server is ready |

Times are RFC 3339, kept to the microsecond. An interval includes its start and not its end, and a read's `from` and `to` are optional. An error is `{"error": code, "message": …}`. On every route but `/healthz`, a query name that the route doesn't take gets 400 `bad_request`, with that name as `field`.

A page of any list has up to 1,000 items, unless `limit` asks for another number, from 1 to 10,000. So look at `next` or `next_from` before you take a page for the whole list.

A list's `cursor` is empty or left out for the first page, and `next` is `null` on the last. A cursor still works after a restart, with another window or limit, and after its row is removed. One that's damaged, or is another list's, gets 400 `bad_request`, with `field` `cursor`.

[NOTES.md](NOTES.md) has the finer rules.

## Limits

- A posted reading lasts at most 31 days (2,678,400 seconds), or its batch gets 400 `too_long`. There's no landing time, so a short reading with a wrong date in the past isn't caught.
- The window of `DELETE /noise` lasts at most 31 days too, or it gets 400 `too_long`. A longer correction takes several windows, even for a longer reading that's already stored. A short window with a wrong date isn't caught, and its removal can't be undone.
- Removed noise comes back if its batch is posted again, so the pipeline mustn't replay a batch that it has since corrected.
- A search vouches for its whole span, even for noise that's posted or corrected afterwards, or for an outage that's removed. If that time needs another look, retract the search. A search lasts at most 31 days too.
- A search also vouches for its whole span under any ratio that's set later, since the service can't know how deep into the noise a researcher looked. So lowering a ratio can add listening time that nobody searched, and lower a rate with no `unsearched_seconds` to show it. **Before lowering a ratio,** shared or a band's own, the lead should ask whether each search went that deep, and retract those that didn't. Their authors can then post new ones for just the time that they did search, which `GET /bands/:name/intervals` helps to find while the old ratio is still set. The noisier time then shows as unsearched.
- Two detections are one quake only at exactly the same time, so that a close aftershock is accepted. One quake that's picked twice, 50 ms apart, counts twice until one pick is retracted.
- A report covers up to about 16 million readings, which is thirty years of one a minute. Past that it gets 507, so ask for a shorter window.
- A key's name is a person, who keeps their detections and searches when their key is replaced. Whoever is given a researcher's key under an old name may retract that name's detections and searches.

## How sure it is

### What's proved

**A report's figures are exact.** For any window, bands and calendar, and any data that the routes could have stored, `GET /rates` gives every band these figures, in the total and in each group:
- `listening_seconds` and `unsearched_seconds` are just the time that this page says they are, to the microsecond. Turning `searched_only` on takes exactly the unsearched time off the listening time.
- Each of the band's unretracted detections in the window counts once, in `quakes` if the band was listening and in `left_out` if it wasn't. The report's `below_bands` is exactly the number that are too weak for any band, so none goes missing.
- `quakes_per_hour` is `quakes` divided by the listening hours, to about 14 digits. It's unknown exactly when there's no listening time, as it is for a band that nobody has searched for while `searched_only` is true.
- A stronger band never has less listening time than a weaker one.
- A group has just the time and the quakes of its own season and local hour, and the groups' listening times and `quakes` add up to the total's.

Making a report is refused only if a setting that it needs is missing, or if it's split and both its window and the mission's readings span 200,000 local days or more.

**The lists of intervals are exact too.** A page has just the band's listening time, or its unsearched time, from `from` up to `next_from` or the end of the window. An unbroken stretch is always one interval.

**The record isn't rewritten.** No route removes or changes a detection or a search, except that its author or the lead may retract it once, in their own name. No route saves a reading that overlaps another, or one of over 31 days that isn't part of a stored one. A removal of noise starts only for the window that was asked for, and only if that lasts at most 31 days. It changes nothing but the noise in that window, and its `removed` and `has_more` are right.

**The check on ratios refuses them exactly when they clash,** and finds the weakest band that does. Two bands that follow the shared ratio never clash.

The proofs begin at a request that has been read and signed in, and end at the reply before it's written as JSON. They take the store's library on trust, and assume that only this server has written the data. They don't say that a request won't panic, or run out of time or memory. The claims to read first are on `report` in src/reports.stet, and in src/state/rules.stet.

### What's checked on every write

A change is thrown away if a role edits data that isn't its own kind, if a detection or a search isn't in its researcher's own name, or if the caller's key has been revoked. So is one that saves a search of over 31 days, or shrinks the recorded noise by more than that.

### What's only tested

- **The way in and out.** It's only tested that a route accepts a valid request, saves what was sent, hands the proved code the latest data, and writes the right JSON. Generated missions are posted to the server, and every field of its reports and intervals is compared with a model that looks at one second at a time.
- **Repeats and crashes.** Tests show that a quake isn't in the catalog twice, that accepted detections and searches outlast crashes and disk faults, and that data from earlier releases opens.
- **Access.** Tests try each role on every route. Nobody but the lead can tell who else holds a key, unless that holder has signed a detection or a search, and no token is saved or logged.
- **Refusals and the other lists.** Tests cover most of the limits at their edges, wrong query names, the errors' fields and messages, the order in which a removal takes readings, and the lists that have cursors. A cursor ends in a 32-bit checksum, so random damage could get past about once in four billion times.
- **Size and speed.** test/long_mission.py runs a year of one reading a minute. slow/ten_years.sh runs ten, and checks that neither 20,000 searches nor a ratio on each of 32 bands slows a report much. A page of intervals costs the same however much of the mission comes after it.

To check all of this yourself, run `stet prove --thorough` and then `stet test --thorough --scripts`. The ten-year run is separate: `slow/ten_years.sh tmp/main`.
