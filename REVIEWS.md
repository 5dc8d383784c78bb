# Reviews

The owner has settled questions 1 to 11 below. A removal's window gets a limit (10), and a report gets a count of the quakes below every band (11). The rest stay as the program behaved, and NOTES.md and README.md give the rules.

## 2027-01-07, at 4ffa4c9
**No bug found.**

### What was tried
All of it was on the built server.
- 400 random missions, against a separate model in exact fractions. They had bands with their own ratios, levels a millionth either side of each limit, outages, removals, searches, retractions, odd day lengths and both settings of the switch. Every figure of every split and every page of both interval lists agreed. So did which settings get 400.
- Odd input: exponents, quoted numbers, repeated and misspelled fields, bad dates, leap seconds, years from -16297 to 20000, broken queries, control characters in a reason, and cursors that were cut short or came from another list or window.
- A stranger, the wrong role, a revoked key, repeats, and 32 posts of one quake from 16 callers at once, of which one was kept.
- Four kills while eight callers were writing. None of 20,727 accepted detections and searches was lost. Data that's reached through a link opens. A second server on the same data, or one whose data is cut short, says why and won't start.
- Size: 15.8 million readings, 110,000 outages and 32 bands take about 2 s for a report, 5 s when split, and 7 s to restart. At 17.2 million readings a report gets 507, as README.md says, and a shorter window works. Reports on ten years still finished while others posted and paged. Of 40 at once, two got 429.

### For the owner to decide
README.md or NOTES.md names each of these, so none is counted as a bug, but each could hurt a user. The figures start from five quiet hours with one small quake, which is 0.2 an hour.
1. **Unsearched time counts until the lead turns on `searched_only`.** With 15 more quiet hours that hold no detection, because nobody has looked, the rate is 0.05. `unsearched_seconds` shows it. Should the switch start on for a new mission?
2. **A search vouches for noise that's posted after it.** With the switch on, and a search of 00:00 to 10:00, five hours that arrived later took the rate to 0.1, with no unsearched time to warn of it. Should late data need a new search?
3. **A reading with a wrong date in the past is accepted.** One quiet reading for January 1970 took the rate to 0.0013, with the switch off. Should the lead set a landing time?
4. **One quake that's picked twice counts twice.** A second researcher's pick, 50 ms later, took the rate to 0.4. Should a pick that close get a warning?
5. **A quake can drown itself out.** A quake of strength 30, in a minute whose level was 15, went to `left_out`, and the large band's rate stayed 0. If the pipeline leaves quakes' own signal in the level, that happens to the largest ones. Only NOTES.md warns of it. Does the pipeline take it out?
6. **A name that's reused inherits its work.** After ann's key was revoked, a new researcher's key named ann retracted her detection, which can't be undone. Should a revoked name be kept from other people?
7. **Some ratios that the ticket allows are refused,** such as 1.25 for small (from 2) and 15 for large (from 20), since SPEC.md gives a stronger band at least a weaker one's time. This is the open question in NOTES.md.

### What README.md calls proved
One sentence said more than its claims: that the check on ratios objects only to a real clash. The claims are about comparing two bands' noise limits, and not about which settings are accepted. In a copy that also refused a tie for a band with its own ratio, every claim was still proved. The committed program accepts ties, and a test covers that. The other sentences match their claims.

## 2027-01-07, at 2901b52
**No bug found.** This review looked where the one above didn't. What README.md calls proved wasn't checked again.

### What was tried
All of it was on the built server.
- Repeats under an `Idempotency-Key`: across a kill, with another window, and from another researcher, a revoked key and a name that had become a guest's. Nothing was done twice or shown to the wrong caller, and a new key's token wasn't saved.
- Requests as other clients send them: offsets, nanoseconds, repeated and empty query values, gzip, a byte order mark, NaN, two documents in one body, and a body that's cut off. Each was read rightly or refused. Extreme years and control characters outlasted a kill. README.md's commands give the report that it shows.
- Releases: data from the first one, 4ee9b90, gives the same answers today, and its cursor still works. That release won't open today's data, and leaves it whole. A new `LEAD_TOKEN` shuts out the old one, and keeps the keys.
- Storage: when the journal can't grow, batches get 507, reads and a revocation still work, and just the accepted batches are there after a kill. When the data's folder is replaced while in use, writes get 503. With a flipped bit, or a missing or emptied journal, the server says so and won't start.
- Changes during reads: 8,000 reports each had all or none of a batch that was being posted and removed, and 590 walks of a growing catalog skipped and repeated nothing. A new key, a revocation and the switch each held at once on a new connection, 1,000 times.
- Size, other than readings: with a million outages, 200,000 detections and 100,000 searches, a split report takes 0.4 s and its totals are right. Paging a million intervals takes 33 s, or 5 s with `limit=10000`. A split of 199,999 local days, 32 bands and 24 seasons takes 0.6 s.
- Little memory: with `STET_MEMORY=400M`, four years of readings and 12 callers asking for reports without a pause, nearly all of those got 500, 503 or 507. The rest were right, and every write was kept. With 2G and ten years, 11 of 86 got 503, and with no limit set, none failed.

### For the owner to decide
Each of these follows the written rules, so none is counted as a bug. As above, the figures start from five quiet hours with one small quake, which is 0.2 an hour.

8. **Lowering a band's ratio makes old searches vouch for noisier time.** With the switch on, 15 more hours at a level of 1.5 were too noisy for small, so they weren't in its unsearched list when a search covered all 20. The lead then gave small a ratio of 1.25. Its rate fell to 0.05, with no unsearched time to warn of it. This is like 2, but README.md's warning about searches doesn't name it. Should a search vouch only for what could be heard under the ratio of its day?
9. **Removed noise comes back if its batch is sent again.** Fifteen wrong quiet hours were posted and removed. A plain repeat of the batch then got 200, and took the rate to 0.05 with the switch off. An outage over that time would keep it out, and so does an `Idempotency-Key` for a day, though README.md doesn't mention that header. Does the pipeline ever replay old batches?
10. **One wrong year in a removal erases the readings for good.** `DELETE /noise` from 2000 in place of 2010 got 200, took all five hours in place of one, and left the rate unknown. A call takes up to 10,000 readings, and neither the reply nor the log says which. Does the pipeline keep its own copy, or should a removal's window be limited, as a reading is?
11. **A quake that's weaker than every band is in no figure.** One entered as 0.004 in place of 4 got 201, and showed in neither `quakes` nor `left_out`. The rate stayed 0.2, and would have been 0.4. Should a report say how many there are?
