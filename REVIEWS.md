# Reviews

## 2027-01-07, at 43a1e35
**No bug found.** All of this was tried on the built server:
- 1,500 drawn stations with moves, slips, set-asides, fills, outages and curve changes, near 1900, 1970 and
  a leap day. A separate model agreed on heights and their pages, visits, `latest_visit` and all five reports.
- Odd numbers, times, queries and text; each kind of caller; repeats; six callers posting different heights
  for the same times; and README.md's examples.
- Restarts after a kill, the first release's data, and a linked data folder. With a store that's cut short,
  damaged or in use, the server refuses to start, and says why.
- 60 stations with ten years of hourly heights and weekly visits, read by 13 callers at once, and reports on
  300 years.

### For the owner to decide
These follow from README.md and NOTES.md, but could hurt a user. Unless it says otherwise, the creek is steady
at 0.5 m for June 1 to 10, with a height every 15 minutes, and the curve gives 1 m³/s for each meter.

1. **A volunteer's slip can set a low-flow record with no label.** Between two checked readings of 0.5, a
   checked 0.05 makes the driest day 0.073 m³/s. Any volunteer may check their own reading. An unchecked 0.41
   makes it 0.415. A 0.05 with `logger_moved` makes it 0.05, though provisional, and the next honest visit is
   the one that's doubted. Should only a hydrologist confirm a large correction?
2. **So can an error code within the range.** A day of 0, between honest visits, is the driest day, at 0 m³/s
   with no label. A day of -99.9, which the default range lets in, is too, as an estimate. A `PUT` that only
   renames a station brings that default range back.
3. **A flood above `max_height_m` loses its crest, and no report shows a gap.** With a limit of 3, a storm of
   2.9 that's at 3.2 for an hour peaks at 2.9, with `near_gap` false and a coverage of 100. Only the logger's
   receipt says that heights were skipped.
4. **A later visit hides a doubtful one from `latest_visit`.** After a doubtful 0.9 on the 6th, a visit that
   can't be compared yet shows `doubtful: false`, while flows stay provisional. The ticket asks for this, but
   its aim was that a doubtful visit isn't missed. Strangers and loggers get no `latest_visit` at all, which
   is NOTES.md's open question.
5. **A fill spreads over heights that are set aside later.** A fill of 5 m³/s for a four-hour gap gives its day
   108,000 m³. Setting aside 18 more hours makes that 403,650 m³, and nothing asks for a new fill.
6. **A new curve can make a storm.** One that doubles the flow from the 5th lists a peak at that moment, with
   no label, though the height never changed.
7. **One bad height still costs its batch,** if it's `"NAN"`, or is in range with a fourth decimal, as 0.5004
   is. A logger that just resends that batch never gets the rest saved.
8. **One logger's key can fill the memory, and clearing it may then be refused.** With `STET_MEMORY=256M` that
   took 13 million heights, and after a restart another station's logger got 507. With 100M, a hydrologist's
   `DELETE` of all those heights often got 507 too, up to 40 times in a row. Removing 1,000 at a time worked.
