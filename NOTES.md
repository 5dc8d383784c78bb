# Notes

## Open questions about the spec
- **How quiet is quiet enough?** The spec gives no test. A band is listened for while the noise, times a signal-to-noise ratio that the lead sets, is at most the band's weakest strength. Noise and strength are taken to be amplitudes in one unit, not decibels.
- **What about time with no noise reading?** It adds no listening time, since nobody knows that it was quiet.
- **What is a season?** The spec names only a day length. The lead also sets a local midnight, the start of a year and each season's length, and every year is the same.
- **Has anyone searched the quiet time yet?** Time counts as soon as its noise is posted, so the latest rates are low until researchers catch up. Until the spec says how to mark time as searched, end a report's window where the search ends.

## Rules that must always hold
1. A band's listening time is just the time that was measured to be quiet enough for it. Outages, noisy time and unmeasured time add none, and no time counts twice.
2. A quake is in a band's rate only if it has that band's strength and came while that band was listening, and it counts once.
3. A stronger band never has less listening time than a weaker one.
4. With no listening time, the rate is unknown, and never zero.
5. Splitting a rate by season or local hour neither loses nor invents time or quakes.
6. A detection that was accepted is never lost or rewritten. Its author or the lead can retract it, which takes it out of the rates and leaves it in the catalog.
7. Only the pipeline posts noise and outages, only researchers append detections, and only the lead sets the day length and the bands. Guests change nothing.
