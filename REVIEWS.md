# Reviews

## 2027-01-07, at 43a1e35
**No bug found.** All of this was tried on the built server:
- 1,500 drawn stations with moves, slips, set-asides, fills, outages and curve changes, near 1900, 1970 and
  a leap day. A separate model agreed on heights and their pages, visits, `latest_visit` and all five reports.
- Odd numbers, times, queries and text; each kind of caller; repeats; six callers posting different heights
  for the same times; and README.md's examples.
- Restarts after a kill, the first release's data, and a linked data folder. With a store that's cut short,
  damaged or in use, the server refuses to start, and says why.
- 60 stations with ten years of hourly heights and weekly visits, read by 13 callers at once, and reports on
  300 years.

### For the owner to decide
These follow from README.md and NOTES.md, but could hurt a user. Unless it says otherwise, the creek is steady
at 0.5 m for June 1 to 10, with a height every 15 minutes, and the curve gives 1 m³/s for each meter.

1. **A volunteer's slip can set a low-flow record with no label.** Between two checked readings of 0.5, a
   checked 0.05 makes the driest day 0.073 m³/s. Any volunteer may check their own reading. An unchecked 0.41
   makes it 0.415. A 0.05 with `logger_moved` makes it 0.05, though provisional, and the next honest visit is
   the one that's doubted. Should only a hydrologist confirm a large correction?
2. **So can an error code within the range.** A day of 0, between honest visits, is the driest day, at 0 m³/s
   with no label. A day of -99.9, which the default range lets in, is too, as an estimate. A `PUT` that only
   renames a station brings that default range back.
3. **A flood above `max_height_m` loses its crest, and no report shows a gap.** With a limit of 3, a storm of
   2.9 that's at 3.2 for an hour peaks at 2.9, with `near_gap` false and a coverage of 100. Only the logger's
   receipt says that heights were skipped.
4. **A later visit hides a doubtful one from `latest_visit`.** After a doubtful 0.9 on the 6th, a visit that
   can't be compared yet shows `doubtful: false`, while flows stay provisional. The ticket asks for this, but
   its aim was that a doubtful visit isn't missed. Strangers and loggers get no `latest_visit` at all, which
   is NOTES.md's open question.
5. **A fill spreads over heights that are set aside later.** A fill of 5 m³/s for a four-hour gap gives its day
   108,000 m³. Setting aside 18 more hours makes that 403,650 m³, and nothing asks for a new fill.
6. **A new curve can make a storm.** One that doubles the flow from the 5th lists a peak at that moment, with
   no label, though the height never changed.
7. **One bad height still costs its batch,** if it's `"NAN"`, or is in range with a fourth decimal, as 0.5004
   is. A logger that just resends that batch never gets the rest saved.
8. **One logger's key can fill the memory, and clearing it may then be refused.** With `STET_MEMORY=256M` that
   took 13 million heights, and after a restart another station's logger got 507. With 100M, a hydrologist's
   `DELETE` of all those heights often got 507 too, up to 40 times in a row. Removing 1,000 at a time worked.

## 2027-01-07, at 8eec009
**One bug, on input that no real logger is likely to send.** This looked where the review above didn't, on
the built server:
- Repeats with an `idempotency-key`, callers who share a name, keys revoked under open connections, cache
  headers, secrets in the log, extreme numbers, and cursors that are damaged or outlive a removal or a restart.
- 40 kills and stops amid four writers, a store file that can't grow, and 30 copies of a running store. None
  lost an accepted write. The second release's data reads the same, and that release refuses to start on
  set-asides and fills.
- A height every second for 20 days, 14,600 visits, and 240 curves of 10,000 points. Alone, each read took
  0.6 s at most. With 20 readers every write got through, but one of 26 lists of all those curves got 500.
- Honest field work that the rules may misread, which gave gaps 9 to 13.

### Bug
**A height below the range, with a huge negative exponent, costs its batch.** At a station whose
`min_height_m` is 0.1, post:

    {"heights": [{"at": "2026-06-01T00:00:02Z", "height_m": 0.5},
                 {"at": "2026-06-01T00:01:40Z", "height_m": 1e-1000000000000000}]}

That should get 200, with the first added and the second skipped, by NOTES.md's rule 10 and its "skipped
however many digits it has". It gets 400, "must have at most 3 digits after the point", and the 0.5 isn't
saved. `1e-1000000000` is skipped as it should be.

### For the owner to decide
The numbers go on from the list above, with the same creek and curve.

9. **A correct ruler reading during a storm can set a low-flow record with no label.** A perfect hourly logger
   reads 0.1, but 0.5 from 13:00 to 18:00 on the 5th, with exact visits at each end of the record. A true 0.21
   at 12:30 that day is taken for 0.09 m of drift, and isn't doubtful. The driest day falls from 0.1 to
   0.026 m³/s, and the volume from 95,040 to 56,167 m³. Should a visit count while the creek is changing fast?
10. **With an hourly logger, README.md's way to record a move can leave it uncorrected.** The logger reads 0.2
    after a move, and the ruler is read at 12:05 and 12:10. The second visit can't be compared, so it isn't
    doubtful, and the driest day is 0.2 m³/s, though provisional. The next visit counts whatever it says.
11. **A day that's filled as a flood can be the driest day.** A day at 0.4 has a gap of 135 minutes, filled with
    20 m³/s. Its total mean is 2.24, yet it's the driest day, at 0.40, and `low-flows` doesn't mention the fill.
    If the gap is 120 minutes it's bridged, so the fill gets `added` 1 and adds no water.
12. **One storm's tail can hide the next storm.** A crest of 5 at 23:45 on the 2nd is still 4.5 at midnight. A
    separate storm of 4 at 23:30 on the 5th then isn't listed, though the creek was at 0.5 in between.
13. **A logger whose clock resets to 1970 is believed.** Two such heights make `days` list 20,616 days by
    default. After a second reset, a different height for one of those times gets 409 for its whole batch.
14. **A store that's cut short is only sure to be refused after a clean stop.** After a kill, with half of its
    journal cut off, the server started with 121 of 300 heights, and logged only that it had dropped 7 bytes.
15. **Stop the server before swapping its data folder.** If it's swapped just after a write, the next write can
    get 200 and be saved only in the folder that was moved away. Later ones get 503.
