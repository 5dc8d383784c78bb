# Notes

## Rules that must always hold
1. A band's listening time is just the time that was measured to be quiet enough for it, and while `searched_only` is true, just the part of that which is searched for it. Outages, noisy time and unmeasured time add none, and no time counts twice.
2. A quake is in a band's rate only if it has that band's strength and came while that band was listening, and it counts once.
3. A stronger band never has less listening time than a weaker one.
4. With no listening time, the rate is unknown, and never zero.
5. Splitting a rate by season or local hour neither loses nor invents time or quakes, and each goes to the season and hour that it came in.
6. A detection that was accepted is never lost or rewritten. Its author or the lead can retract it, in their own name, which takes it out of the rates and leaves it in the catalog.
7. Only the pipeline posts noise and outages, only researchers append detections and searches, and only the lead sets the day length, the bands and `searched_only`. Guests change nothing.
8. Removing noise never changes a level, a listening time or a quake's count outside the window that was asked for.
9. No newly posted reading lasts more than 31 days.
10. A request with a query name that its route doesn't take, other than to `/healthz`, never succeeds or changes anything.
11. While `searched_only` is true, no time and no quake counts in a band's rate unless that moment is searched for that band.
12. For every band, in the total and in each group, the listening time with `searched_only` true, plus `unsearched_seconds`, is exactly the listening time with it false.
13. A search that was accepted is never lost or rewritten. Only its author or the lead can retract it, in their own name.
14. A band's quakes and its listening time are judged by the same ratio.
15. A removal of noise whose window is longer than 31 days never changes anything.
16. In every report, `below_bands` and the total's `quakes` and `left_out` add up to the number of unretracted detections in the window.
17. A damaged cursor, or another list's, never gets a page.

## Other rules
- A band listens while the noise, times its signal-to-noise ratio, is at most the band's weakest strength. Noise and strength are amplitudes in one unit, not decibels.
- A band's ratio is its own `signal_to_noise` if it has one, and otherwise the shared one, which is always required. `null` is the same as leaving its own out, and a band that's sent again without it loses it. No ratio affects which band a quake is in, or which bands a search covers.
- `PUT /bands` gets 400, and saves nothing, if any level that a reading could have would be quiet enough for a weaker band and not for a stronger one, whether or not such a reading has been posted. Two bands may bear exactly the same noise. A setting's other faults are reported first.
- Unmeasured time adds no listening time. While `searched_only` is false, as it is until the lead sets it, measured time counts as soon as it's posted, whether or not anyone has searched it for quakes.
- A moment is searched for a band if an unretracted search includes it, and that search's `min_strength` is at most the band's. A search that only reaches part of the way down a band does nothing for it.
- A band's unsearched time is quiet enough for it, outside every outage, and not searched for it, whatever `searched_only` is.
- Searches may overlap, even exactly, and may cover time that has no noise yet.
- A search ends after it starts, and lasts at most 31 days. `in_the_future` comes ahead of `too_long`, both have `field` `end`, and both come ahead of `name_taken`.
- A search with the name, times and `min_strength` of an unretracted one is a repeat, whichever researcher sends it. Any other use of a search's name gets 409 `name_taken`. A search may share its name with a detection.
- Searches are listed by start and then name, retracted ones too.
- The lead sets the seasons, along with a local midnight and the start of a year, and every year is the same.
- Two detections are one quake only at exactly the same time, since a close aftershock must be accepted.
- The pipeline measures about once a minute, so about 16 million readings in a report is enough.
- A key's name is a person, who keeps their detections and searches when their key is replaced.
- A reading that overlaps a different one gets 409, and nothing of its batch is saved. To correct readings, the pipeline removes that time and posts new ones.
- What a removal leaves of a reading is an ordinary reading, or two if it reached past both ends, and is never joined to a neighbor. `removed` counts the readings that lost any time, once each, and `has_more` says whether any still overlaps the window.
- A removal's `too_long` has `field` `to`, comes after its other refusals, and doesn't depend on whether any reading is in the window.
- A reading of over 31 days gets 400 `too_long`, even if it repeats or overlaps a stored one, and nothing of its batch is saved. If it also ends in the future, it gets `in_the_future`. Longer readings that are already stored still count, and can be trimmed to any length, 31 days at a time.
- Outages may be of any length, may overlap each other, and may be in the future. An outage wins over any reading.
- A detection's time, or the end of a reading or a search, can't be more than five minutes ahead of the server's clock.
- A detection's name is never reused, and two unretracted detections can't have exactly the same time.
- A retraction is final. A correction is a new detection or search, under a new name.
- A band runs up to the next band's `min_strength`, and the last has no top. A quake that's weaker than every band is only in `below_bands`, and a retracted one is in no count.
- A quake is judged by the reading that covers its time, so the pipeline has to keep a quake's own signal out of the noise level.
- New bands, a new calendar, late or corrected data, late searches and retractions all apply to the past too. Earlier reports aren't kept.
- Rates get 409 until the lead has set the bands, and a split does until the lead has set the calendar.
- A split over 200,000 or more local days of recorded time, searched or not, gets 422. A shorter window cures that.
- Query names are case-sensitive, and count even with no value. An empty query is fine. A wrong name is reported ahead of a missing or bad value, but after 401, and after 403 for a role that may never use the route.
- A cursor that the list didn't give is reported after a bad window or limit. The check is for slips, and needn't stop a forgery.
- A leap second, 23:59:60, is read as the midnight after it.
- Strengths and levels run from 0 to a billion, with up to six decimal places. A signal-to-noise ratio, shared or a band's own, is above 0 and at most a million, with up to three. More places are refused, and not rounded.
- There are 1 to 32 bands, and 1 to 24 seasons. A day lasts from one second to 50 million, with up to six places, and a season 0.1 to 100,000 local days, with up to three.
- A name has 1 to 64 letters, digits, hyphens or underscores. A retraction's reason has up to 1,000 bytes.
- No key may be named "lead", or have the lead's role.
