# Reviews

## 2027-01-07, at 4ffa4c9
**No bug found.**

### What was tried
All of it was on the built server.
- 400 random missions, against a separate model in exact fractions. They had bands with their own ratios, levels a millionth either side of each limit, outages, removals, searches, retractions, odd day lengths and both settings of the switch. Every figure of every split and every page of both interval lists agreed. So did which settings get 400.
- Odd input: exponents, quoted numbers, repeated and misspelled fields, bad dates, leap seconds, years from -16297 to 20000, broken queries, control characters in a reason, and cursors that were cut short or came from another list or window.
- A stranger, the wrong role, a revoked key, repeats, and 32 posts of one quake from 16 callers at once, of which one was kept.
- Four kills while eight callers were writing. None of 20,727 accepted detections and searches was lost. Data that's reached through a link opens. A second server on the same data, or one whose data is cut short, says why and won't start.
- Size: 15.8 million readings, 110,000 outages and 32 bands take about 2 s for a report, 5 s when split, and 7 s to restart. At 17.2 million readings a report gets 507, as README.md says, and a shorter window works. Reports on ten years still finished while others posted and paged. Of 40 at once, two got 429.

### For the owner to decide
README.md or NOTES.md names each of these, so none is counted as a bug, but each could hurt a user. The figures start from five quiet hours with one small quake, which is 0.2 an hour.
1. **Unsearched time counts until the lead turns on `searched_only`.** With 15 more quiet hours that hold no detection, because nobody has looked, the rate is 0.05. `unsearched_seconds` shows it. Should the switch start on for a new mission?
2. **A search vouches for noise that's posted after it.** With the switch on, and a search of 00:00 to 10:00, five hours that arrived later took the rate to 0.1, with no unsearched time to warn of it. Should late data need a new search?
3. **A reading with a wrong date in the past is accepted.** One quiet reading for January 1970 took the rate to 0.0013, with the switch off. Should the lead set a landing time?
4. **One quake that's picked twice counts twice.** A second researcher's pick, 50 ms later, took the rate to 0.4. Should a pick that close get a warning?
5. **A quake can drown itself out.** A quake of strength 30, in a minute whose level was 15, went to `left_out`, and the large band's rate stayed 0. If the pipeline leaves quakes' own signal in the level, that happens to the largest ones. Only NOTES.md warns of it. Does the pipeline take it out?
6. **A name that's reused inherits its work.** After ann's key was revoked, a new researcher's key named ann retracted her detection, which can't be undone. Should a revoked name be kept from other people?
7. **Some ratios that the ticket allows are refused,** such as 1.25 for small (from 2) and 15 for large (from 20), since SPEC.md gives a stronger band at least a weaker one's time. This is the open question in NOTES.md.

### What README.md calls proved
One sentence said more than its claims: that the check on ratios objects only to a real clash. The claims are about comparing two bands' noise limits, and not about which settings are accepted. In a copy that also refused a tie for a band with its own ratio, every claim was still proved. The committed program accepts ties, and a test covers that. The other sentences match their claims.
