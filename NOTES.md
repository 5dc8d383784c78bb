# Notes

## Rules that must always hold
1. A band's listening time is just the time that was measured to be quiet enough for it, is outside every outage and, while `searched_only` is true, is searched for it. No time counts twice.
2. A quake is in a band's rate only if it has that band's strength and came in that band's listening time, so one ratio judges both. It counts once.
3. A stronger band never has less listening time than a weaker one.
4. With no listening time, the rate is unknown, and never zero.
5. Splitting a rate by season or local hour neither loses nor invents time or quakes, and each goes to the season and hour that it came in.
6. For every band, in the total and in each group, the listening time with `searched_only` true, plus `unsearched_seconds`, is exactly the listening time with it false.
7. In every report, `below_bands` and the total's `quakes` and `left_out` add up to the number of unretracted detections in the window.
8. A detection or a search that was accepted is never lost or rewritten. Only its author or the lead can retract it, in their own name, which takes it out of the rates and leaves it in its list.
9. Only the pipeline posts noise and outages, only researchers append detections and searches, and only the lead sets the day length, the bands and `searched_only`. Guests change nothing.
10. Removing noise never changes a level, a listening time or a quake's count outside the window that was asked for, and changes nothing at all if that window is longer than 31 days.
11. No newly posted reading lasts more than 31 days.
12. A request with a query name that its route doesn't take, other than to `/healthz`, never succeeds or changes anything.
13. A damaged cursor, or another list's, never gets a page.

## Other rules

### Bands and reports
- A band runs up to the next band's `min_strength`, and the last has no top.
- The shared ratio is required even if every band has its own. No ratio affects which band a quake is in, or which bands a search covers.
- Ratios clash over any level that a reading could have, whether or not one has been posted, and the setting isn't saved. Two bands may bear exactly the same noise.
- The calendar gives one local midnight and the start of one year, and every year is the same.
- New bands, a new calendar, late or corrected data, late searches and retractions all apply to the past too. Earlier reports aren't kept.
- Rates get 409 until the lead has set the bands, and a split does until the lead has set the calendar.
- A split over 200,000 or more local days of recorded time, searched or not, gets 422. A shorter window cures that.

### Noise and outages
- A reading that overlaps a different one gets 409. To correct readings, the pipeline removes that time and posts new ones.
- If any reading is refused, nothing of its batch is saved.
- What a removal leaves of a reading is an ordinary reading, or two if it reached past both ends, and is never joined to a neighbor. `removed` counts the readings that lost any time, once each, and `has_more` says whether any still overlaps the window.
- A stored reading of over 31 days counts like any other, and can be trimmed to any length.
- Outages may be of any length, may overlap each other, and may be in the future.

### Detections and searches
- A detection or a search with the name and values of an unretracted one is a repeat, whichever researcher sends it. Any other use of that name gets 409 `name_taken`. A search may share its name with a detection.
- A detection at exactly the time of another unretracted one gets 409 `duplicate`. Searches may overlap, even exactly.
- A retraction is final, and a second one is answered with the first. A correction is a new detection or search, under a new name.
- Detections are listed by time and searches by start, and then by name. Retracted ones are listed too.

### Values
- A signal-to-noise ratio, shared or a band's own, is above 0 and at most a million, with up to three decimal places. More are refused, and not rounded.
- There are 1 to 32 bands, and 1 to 24 seasons. A day lasts from one second to 50 million, with up to six places, and a season 0.1 to 100,000 local days, with up to three.
- A name has 1 to 64 letters, digits, hyphens or underscores. A retraction's reason has up to 1,000 bytes.
- No key may be named "lead", or have the lead's role.
- A reading, an outage, a search or a window ends after it starts.
- A detection's time, or the end of a reading or a search, can't be more than five minutes ahead of the server's clock.
- A leap second, 23:59:60, is read as the midnight after it.
- Query names are case-sensitive, and count even with no value. An empty query is fine.

### Which refusal comes first
- A wrong query name is reported ahead of a missing or bad value, but after 401, and after 403 for a role that may never use the route.
- For a reading or a search, `in_the_future` comes ahead of `too_long`, and both come ahead of a repeat, an overlap or `name_taken`. For a search, both have `field` `end`. A detection's `in_the_future` comes ahead of `name_taken` too.
- A removal's `too_long` has `field` `to`, comes after its other refusals, and doesn't depend on whether any reading is in the window.
- A retraction gets 400 for a bad reason, then 404 for an unknown name, and then 403 if it isn't the caller's to make.
- A clash of ratios is reported after the setting's other faults.
- A cursor that the list didn't give is reported after a bad window or limit. The check is for slips, and needn't stop a forgery.
