# Notes

## Open questions
None.

## Rules that must always hold
1. Each height uses the curve that was in force when it was measured, whenever either was posted.
2. Heights become flows before anything is averaged.
3. A flow from beyond its curve's range is labeled as an estimate, and so is each flow or volume
   that's made from it.
4. A day with too little coverage never sets a low-flow record, and a gap never counts as no water,
   except in a total where a hydrologist has filled it with 0.
5. At every visit that counts, the corrected height agrees with the ruler, and drift is spread evenly
   between those visits. A doubtful visit changes no flow or label, and no correction reaches across
   a move.
6. A height that was accepted is never overwritten, and is kept until a hydrologist removes it.
7. Only a hydrologist changes curves, set-asides and fills, a logger writes only its own station's
   heights, and a volunteer writes only their own visits.
8. Midnight neither loses nor adds water, so a season's volume is all that was measured in it, once.
9. Only volunteers and hydrologists see a visit's observer and note, or any of a `latest_visit`. Only
   hydrologists see keys.
10. A height outside its station's range is never saved. One that's null, unreadable, over-precise or
    out of range never costs the rest of its batch, unless it rounds to one that differs from the
    saved height.
11. A day's measured mean is never below its lowest flow or above its highest.
12. A set-aside height is kept, but affects no flow or correction. Undoing a set-aside gives the
    figures that we'd have without it. No two of a station's set-asides share an instant.
13. A fill never replaces measured water, adds coverage or sets a peak. It never makes a driest day or
    week drier, and never lets a day with too little coverage set a record.
14. A total counts every second once, as measured or as filled. There's no total while any second is
    neither.
15. A station's `latest_visit` never disagrees with the last entry in its list of visits, and is never
    another station's.
16. A visit on the line between two heights that differ by more than 0.03 m corrects nothing.

## Other rules
- A curve is extended along the straight line of its end segment, and never below zero. Real curves
  bend upward, so an estimated flood is probably too low.
- An estimated flow may set a record, which is then labeled as an estimate.
- Any rise can be a storm, so in a dry spell a millimeter's ripple is a peak.
- There's no quota, so a stolen logger's key can fill the server's memory until it's revoked and its
  heights are removed.
- A station's days begin at midnight in one fixed offset from UTC, with no daylight saving.
- A station's id is 1 to 64 lower-case letters, digits and hyphens. Its `PUT` replaces all of its
  settings, which then apply to its whole record. A station can't be removed.
- A name is at most 200 bytes, and a visit's note 2,000.
- A damaged `cursor`, or one from another station, gets the first page of heights.
- Times are from 1900 to 2199, and a fraction of a second is dropped. A height or a visit that's over
  an hour in the future is refused. A curve may start in the future.
- A ruler reading or a curve's height is from -100 to 100 m, whatever the station's range is.
- A number in quotes may have a plus sign, leading zeros or a bare point, as `"+.5"` does. With a space,
  a comma or a unit it's unreadable. A `height_m` that's true, false, a list or an object gets 400.
- Two heights for one time in a batch are a repeat if they round to the same, and otherwise get 409.
- `skipped` gives times in UTC, once for each height that was skipped.
- A curve has two or more points, with heights that rise, and flows that never fall and are at most
  10,000 m³/s. A height from before the first curve has no flow, and counts as a gap.
- A visit is compared with the logger's height interpolated to that time. In a gap, the nearest height
  within 60 minutes stands in, and the earlier wins a tie. With none, the visit corrects nothing until
  such a height arrives. A visit that used one loses its correction if a late height then puts it on
  a line that's too steep.
- Between two moves with no visit that can be compared, heights aren't corrected, and are provisional.
  That goes for the time before the first move and after the last, too.
- A visit that can't be compared isn't doubtful. Heights that arrive late, a withdrawal or a new
  `max_drift_m` can change which visits are.
- A second visit at the same time gets 409 if anything differs, even a flag. One from before there
  were flags is checked, so it has to be sent again with `"checked": true`.
- A logger that tries to withdraw a visit gets 403, whether or not there's one at that time.
- A revoked key's heights and visits stay. A removed height can be posted again.
- Flow changes evenly from one converted height to the next, even across a change of curve.
- The flow at midnight is rounded to the nearest milliliter a second, and a tie goes up. If it's the
  same as a day's lowest or highest reading, the reading's labels are used.
- A week's flow is the mean of the means at which its seven days count. All seven are within the dates
  asked for, and listed weeks share no day. So a fill that changes which week is driest can change
  which others are listed. The earliest wins a tie, for low flows and for peaks.
- A peak may be on a day with any coverage. It's higher than the reading before it, however long an
  outage lies between. So a steady flow, a storm's tail and the record's first flow aren't peaks.
- A season is reported whole, even if the dates cover only part of it. None starts on February 29.
- A set-aside height, like one from before the first curve, is listed with the `correction_m` and
  `provisional` of its time, which come from the other heights.
- When a station's `utc_offset_minutes` changes, a fill stays with its date, and fills whatever that
  day then lacks, even if by the new offset the day has some hours to run.
- With `filled=true`, a fill may be the flow at 100 percent in exceedance. It's labeled `filled`, and
  isn't a low-flow record.
- A fill's date is from 1900 on, like a report's. A day has ended from the station's next midnight on.
- A fill that's sent again unchanged counts as `replaced`.
- Percentages are rounded down, so a coverage of 100 means that nothing is missing.
