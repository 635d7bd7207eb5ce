# Notes

## Open questions
None.

## Rules that must always hold
1. Each height uses the curve that was in force when it was measured, whenever either was posted.
2. Heights become flows before anything is averaged.
3. A flow from beyond its curve's range is labeled as an estimate, and so is each flow or volume
   that's made from it.
4. A day with too little coverage never sets a low-flow record, even if it's filled.
5. At every visit that counts, the corrected height agrees with the ruler, and drift is spread evenly
   between those visits. A doubtful visit changes no flow or label, and one on the line between two
   heights that differ by more than 0.03 m corrects nothing. No correction reaches across a move.
6. A height that was accepted is never overwritten, and is kept, even while it's set aside, until a
   hydrologist removes it.
7. A height outside its station's range is never saved. One that's null, unreadable, over-precise or
   out of range never costs the rest of its batch, unless it rounds to one that differs from the
   saved height.
8. A set-aside height affects no flow or correction. Undoing a set-aside gives the figures that we'd
   have without it. No two of a station's set-asides share an instant.
9. Midnight neither loses nor adds water, so a season's volume is all that was measured in it, once.
10. A day's measured mean is never below its lowest flow or above its highest.
11. A gap never counts as no water, except in a total where a hydrologist has filled it with 0. A total
    counts every second once, as measured or as filled, and there's none while any second is neither.
12. A fill never replaces measured water, adds coverage, sets a peak, or makes a driest day or week
    drier.
13. A station's `latest_visit` never disagrees with the last entry in its list of visits, and is never
    another station's.
14. Only a hydrologist changes curves, set-asides and fills, a logger writes only its own station's
    heights, and a volunteer writes only their own visits.
15. Only volunteers and hydrologists see a visit's observer and note, or any of a `latest_visit`. Only
    hydrologists see keys.

## Other rules
### Stations, keys and times
- A station's id is 1 to 64 lower-case letters, digits and hyphens. A station can't be removed.
- New settings apply to a station's whole record. Its offset from UTC has no daylight saving.
- A name is at most 200 bytes, and a visit's note 2,000.
- A revoked key's heights and visits stay.
- Times and dates are from 1900 to 2199, and a fraction of a second is dropped. A height or a visit
  that's over an hour in the future is refused. A curve may start in the future.

### Heights
- A number in quotes may have a plus sign, leading zeros or a bare point, as `"+.5"` does. With a space,
  a comma or a unit it's unreadable. A `height_m` that's true, false, a list or an object gets 400.
- Two heights for one time in a batch are a repeat if they round to the same, and otherwise get 409.
- `skipped` gives times in UTC, once for each height that was skipped.
- A removed height can be posted again.
- A damaged `cursor`, or one from another station, gets the first page of heights.
- A set-aside height, like one from before the first curve, is listed with the `correction_m` and
  `provisional` of its time, which come from the other heights.

### Curves
- A curve has two or more points, with heights that rise, and flows that never fall and are at most
  10,000 m³/s.
- A curve's height, like a ruler reading, is from -100 to 100 m, whatever the station's range is.
- A curve is extended along the straight line of its end segment. Real curves bend upward, so an
  estimated flood is probably too low.
- Flow changes evenly from one converted height to the next, even across a change of curve.

### Visits
- If two heights could stand in for a visit in a gap, and are equally near, the earlier one does.
- A late height can give a visit a correction, or take it away by putting the visit on a line that's
  too steep. Late heights, a withdrawal or a new `max_drift_m` can change which visits are doubtful.
- Between two moves with no visit that can be compared, heights aren't corrected. That goes for the
  time before the first move and after the last, too.
- A second visit at the same time gets 409 if anything differs, even a flag. One from before there
  were flags is checked, so it has to be sent again with `"checked": true`.
- A logger that tries to withdraw a visit gets 403, whether or not there's one at that time.

### Fills
- A day has ended, and so can be filled, from the station's next midnight on.
- When a station's `utc_offset_minutes` changes, a fill stays with its date, and fills whatever that
  day then lacks, even if by the new offset the day has some hours to run.
- A fill that's sent again unchanged counts as `replaced`.

### Reports
- Percentages are rounded down, so a coverage of 100 means that nothing is missing.
- The flow at midnight is rounded to the nearest milliliter a second, and a tie goes up. If it's the
  same as a day's lowest or highest reading, the reading's labels are used.
- A season is reported whole, even if the dates cover only part of it. None starts on February 29.
- An estimated flow may set a record.
- A week's flow is the mean of the means at which its seven days count, and all seven are within the
  dates asked for. A fill that changes which week is driest can change which others are listed.
- A peak may be on a day with any coverage, and the reading that it rose from may be before an outage
  of any length. Any rise will do, so in a dry spell a millimeter's ripple is a peak. The record's
  first flow isn't one.
- With `filled=true`, a fill may be the flow at 100 percent in exceedance. That isn't a low-flow record.
