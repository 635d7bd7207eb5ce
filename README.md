# Creek Flow Record
A watershed council can measure a creek's height cheaply, but it needs to know how much water passes. This HTTP service stores the heights and turns them into flows. It reports each day's flow, each season's volume, storm peaks, the driest days and weeks, and how often each flow is exceeded.

## How it works
A **station** is a place where a creek is measured. It has a **logger**, which is an instrument that records the water's height, and a ruler that's fixed in the creek.

A **rating curve** is a table that says how much water flows at each height. A hydrologist supplies it, and supplies a new one when a flood reshapes the bed.

A logger slowly goes wrong, and that error is called **drift**. To find it, a volunteer makes a **visit**: they read the ruler, and post the reading with its time. The ruler's height less the logger's is that visit's **correction**. The service changes the correction evenly from one visit to the next. A visit that shows too much drift to believe is **doubtful**, and doesn't count.

Each height is corrected for drift, converted by the curve that was in force when it was measured, and only then averaged. Flows are worked out when they're asked for, so a curve or a visit that's posted late applies to the past too.

The time between two heights is **covered** if they're close enough together, and is otherwise a **gap**. A hydrologist can **set aside** bad heights, so that they aren't used, and can **fill** a day's gaps with a flow of their own judging. A season has a total once all of its time is covered or filled.

## From a new station to a season's volume
You need `stet`, and curl 7.82 or later. Run these commands in one shell, from the top of the project.

First build the server and start it, with one hydrologist, named hana. It keeps what you post in the folder data. The last line waits until it's ready.

    stet build
    TOKEN=$(od -An -N24 -tx1 /dev/urandom | tr -d ' \n')
    HYDROLOGISTS=hana:$TOKEN tmp/main &
    curl -s --retry 5 --retry-connrefused 127.0.0.1:8080/healthz

Set up a station, and give it a rating curve from the start of 2026. Heights are in meters, and flows are in cubic meters a second. To keep the example short, this logger reports only once a day, so the station allows 1,440 minutes between heights.

    MILL=127.0.0.1:8080/stations/mill AUTH="Authorization: Bearer $TOKEN"
    curl -H "$AUTH" -X PUT $MILL --json '{"name": "Mill Creek", "max_gap_minutes": 1440,
      "min_height_m": 0, "max_height_m": 3}'
    curl -H "$AUTH" -X PUT $MILL/curves/2026-01-01T00:00:00Z --json '{"points": [
      {"height_m": 0.1, "flow_m3s": 0},
      {"height_m": 0.5, "flow_m3s": 0.4},
      {"height_m": 1, "flow_m3s": 2.4}]}'

Post the logger's heights and two visits. The logger is right at the first visit, and reads 0.02 m low at the second.

    curl -H "$AUTH" $MILL/heights --json '{"heights": [
      {"at": "2026-06-01T00:00:00Z", "height_m": 0.3},
      {"at": "2026-06-02T00:00:00Z", "height_m": 0.49},
      {"at": "2026-06-03T00:00:00Z", "height_m": 0.38}]}'
    curl -H "$AUTH" $MILL/visits --json '{"at": "2026-06-01T00:00:00Z", "ruler_m": 0.3}'
    curl -H "$AUTH" $MILL/visits --json '{"at": "2026-06-03T00:00:00Z", "ruler_m": 0.4}'

The corrected heights are 0.3, 0.5 and 0.4, so the flows are 0.2, 0.4 and 0.3. Now ask for a short season, of June 1 through 3. Each `start` is a day on which a season begins.

    curl "$MILL/seasons?start=06-01&start=06-04"

The reply says that 56,160 cubic meters were measured. There's no total yet, since one day is missing:

    {"seasons":[{"from":"2026-06-01","to":"2026-06-03","measured_volume_m3":56160.0,"mean_m3s":0.325000,"coverage_percent":66.66,"estimated":false,"provisional":false,"filled":false,"filled_volume_m3":0.0,"total_volume_m3":null,"total_mean_m3s":null,"days_missing":1}]}

List the days to find the one whose `total_volume_m3` is null, which is the 3rd. Fill it, and ask for the season again.

    curl $MILL/days
    curl -H "$AUTH" $MILL/fills --json '{"basis": "Scaled from the gauge downstream",
      "fills": [{"date": "2026-06-03", "flow_m3s": 0.25}]}'
    curl "$MILL/seasons?start=06-01&start=06-04"

The season's volume is 77,760 cubic meters:

    {"seasons":[{"from":"2026-06-01","to":"2026-06-03","measured_volume_m3":56160.0,"mean_m3s":0.325000,"coverage_percent":66.66,"estimated":false,"provisional":false,"filled":true,"filled_volume_m3":21600.0,"total_volume_m3":77760.0,"total_mean_m3s":0.300000,"days_missing":0}]}

In real use, give each logger and volunteer a key of their own. The reply has its `token`, which is shown only once.

    curl -H "$AUTH" 127.0.0.1:8080/keys --json '{"name": "Bridge logger", "role": "logger", "station": "mill"}'
    curl -H "$AUTH" 127.0.0.1:8080/keys --json '{"name": "Val", "role": "volunteer"}'

When you're done, `kill $!` stops the server. Before you keep real data, read [Running the server](#running-the-server).

## What's proved, and what's only tested
A proof holds for every input, while a test tries only some.

**The calculations are proved.** Given the right rows, any answer that they give follows the rules for correcting and converting heights, adding up days and seasons, and ranking low flows, peaks and exceedance. For example, a flow from beyond its curve is labeled as an estimate, a gap adds neither water nor coverage, and a day with too little coverage never sets a low-flow record.

**The rules on who may change what are proved** for every route. For example, a saved height is never overwritten, and only a hydrologist changes a curve. Those proofs trust sign-in, the store, and the check that a key is a station's logger.

**The work around them is only tested.** That includes signing in, accepting valid requests, fetching the right rows, time zones, writing JSON, keeping visits private, and surviving a crash. The five reports are also compared with a separate, simple model, on made-up creeks.

`stet prove` checks the proofs, and `stet test --scripts` runs the tests. [The checks in detail](#the-checks-in-detail) lists them. The rest of this page is for reference.

## Running the server
`HYDROLOGISTS` is a list of name:token pairs, with commas between. The server listens on `HOST` (127.0.0.1) and `PORT` (8080), and keeps its data in the folder `DATA` (data).

Heights that were accepted can be lost in two ways if the data folder is mishandled:
- **Stop the server before you swap its data folder.** If the folder is swapped while it runs, the next write can get 200 and be saved only in the folder that was moved away. Later writes get 503.
- **Don't count on the server to notice a data file that was cut short,** as by an unfinished copy. It's only sure to refuse one if it had stopped cleanly. After a kill, it can start without the missing heights, and log only that it dropped a few bytes.

There's no quota, so one logger's key can fill the server's memory, and then other stations' loggers get 507 too. Revoke that key, and remove its heights. If the removal also gets 507, remove about 1,000 at a time.

## Routes
Heights have up to three decimals, and flows up to six. A logger's heights may have more, and are rounded. Times are RFC 3339. A hydrologist may use every route. Below, `…` stands for `/stations/ID`, and a value in parentheses is a default.

| Route | Who | What |
|-|-|-|
| `GET /stations`, `GET …` | anyone | Stations and their settings. Volunteers and hydrologists also get each one's `latest_visit` |
| `PUT …` | hydrologist | Sets up a station, or replaces all of its settings |
| `GET /keys`, `POST /keys`, `DELETE /keys/ID` | hydrologist | Lists, issues and revokes keys |
| `GET …/curves` | anyone | The curves |
| `PUT` or `DELETE …/curves/TIME` | hydrologist | The curve that's in force from that time until the next one's |
| `POST …/heights` | its logger | Saves up to 10,000 heights |
| `GET …/heights` | anyone | Each height with its correction, curve and flow, and whether it's `set_aside`. Takes the times `from` and `to`, `limit` (1000), and as `cursor` the last page's `next` |
| `DELETE …/heights?from=TIME&to=TIME` | hydrologist | Removes up to 10,000 heights for good, and says if there are `more` |
| `POST …/visits`, `GET …/visits` | volunteers | Ruler readings, with an optional `note` and the flags `checked` and `logger_moved` (both false). Each is shown with its `correction_m`, and whether it's `doubtful` |
| `DELETE …/visits/TIME` | its observer | Withdraws a visit |
| `GET …/set-asides`, `GET …/fills` | anyone | All of the set-asides or the fills, in order |
| `PUT` or `DELETE …/set-asides/TIME` | hydrologist | Sets aside the heights from that time through `to`, for a `reason`, or undoes that |
| `POST …/fills` | hydrologist | Saves up to 1,000 `fills`, with their `basis` |
| `DELETE …/fills?from=DATE&to=DATE` | hydrologist | Removes those days' fills |

### A station's settings
| Setting | Default | What it says |
|-|-|-|
| `name` | none | What the station is called |
| `utc_offset_minutes` | 0 | The time zone in which its days begin |
| `max_gap_minutes` | 120 | How far apart two heights may be with no gap between them |
| `min_coverage_percent` | 90 | How much of a day has to be covered for it to set a low-flow record |
| `max_drift_m` | 0.1 | How much a correction may change before its visit is doubtful |
| `min_height_m`, `max_height_m` | -100, 100 | The range outside which a logger's height is skipped |

### Posting heights
A height that's null, unreadable or outside the station's range is skipped, and the reply lists its time under `skipped`. The rest of the batch is saved whole or not at all, to the nearest millimeter. A repeat is harmless, but a different height for a recorded time gets 409.

### Planning a round of visits
    curl -H "$AUTH" 127.0.0.1:8080/stations

With a volunteer's or a hydrologist's token, each station has the last entry in its list of visits, even if that's doubtful or can't be compared with the logger:

    "latest_visit":{"at":"2026-06-03T00:00:00Z","ruler_m":0.400,"correction_m":0.020,"doubtful":false,"checked":false,"logger_moved":false,"observer":"hana","note":""}

It's null if the station has no visits. It's also in `GET …` and in the reply to a `PUT …`, and is worked out afresh each time. It isn't a setting, so a `PUT` can't send it. Anyone else, such as a logger or a caller whose token is wrong or revoked, gets the stations without that field.

### Setting heights aside
If the logger in the example had been out of the water early on the 2nd, this would set that stretch aside:

    curl -H "$AUTH" -X PUT $MILL/set-asides/2026-06-02T00:00:00Z --json '{
      "to": "2026-06-02T06:00:00Z", "reason": "The logger was out of the water"}'

- A set-aside replaces one that begins at the same time, and gets 409 if it shares an instant with any other. Its reason is 1 to 2,000 bytes, and anyone can read it.
- Set-aside heights stay saved and listed, with no flow, and so do any that arrive later for that time. Reports and visits treat them as never posted. So a stretch is bridged if the heights around it are within `max_gap_minutes`, and then its day's fill isn't used for it.
- A visit in a long set-aside corrects nothing, which can change the flows outside it, and which visits are doubtful. If it says that the logger was moved, it still splits the record.

### Filling gaps
A fill gives the mean flow of a day's uncovered part, as a `flow_m3s` from 0 to 10,000, where 0 means dry.
- Each fill in a batch needs a different `date`, which has ended at the station. The batch is saved whole or not at all, and each fill replaces any other for its date. The basis is 1 to 2,000 bytes, and anyone can read it.
- A fill is for whatever part of its day is uncovered when a report is made. It gives way to heights that arrive late, and spreads over those that are set aside later. Nothing then asks for a new fill.
- A fill for a day with no gap is accepted but adds no water, even if an outage on that day was bridged.

## Reports
Anyone may read the reports. Each takes the dates `from` and `to`, which are both included, and default to the station's first and last days with a fill or a height, set aside or not.

| Report | What |
|-|-|
| `GET …/days` | Each day's mean, lowest and highest flow, volume, coverage and totals |
| `GET …/seasons` | The volume and totals of each season that the dates touch. Seasons start in March, June, September and December, or on the days you give: `start=10-01` is water years, and `start=04-15&start=10-16` splits the year in two |
| `GET …/peaks` | The `limit` (10) highest storm peaks. A peak is a reading that the creek rose to, and the highest within `storm_days` (2) days on each side of its own |
| `GET …/low-flows` | The `limit` (10) driest days, and driest runs of seven days. A well covered day that's filled counts at its total mean, if `days` shows that as higher than its measured mean |
| `GET …/exceedance` | The daily mean that was equaled or exceeded on each `percent` of days, and how many days reached each `flow`. Both may be repeated, as in `percent=50&percent=95&flow=0.25`. With `filled=true`, each filled day counts at its total mean, and `days_filled` says how many did |

### What the fields mean
- A figure is `estimated` if a height behind it was beyond its curve's range.
- It's `provisional` if the drift of a height behind it isn't known. To know that takes a visit that counts on each side of the height, with no move of the logger between.
- `coverage_percent` says how much of the time lies between converted heights that are at most `max_gap_minutes` apart. A `mean_m3s` or a `measured_volume_m3` is for the covered time only, whatever fills there are, except in a driest day or week that's `filled`.
- A day is `well_covered` if it has `min_coverage_percent`. Low flows use only such days, and so does exceedance without `filled=true`.
- A peak is `near_gap` if there's a gap on its day or the one on either side, so the true peak may have been higher.
- A day is `filled` if it has a fill and some uncovered time, and a season is if one of its days is. In low flows, `filled` means that one of the days counted at its total mean. In exceedance, it means that a day with that mean was counted as filled. The other labels come from measured water alone.
- `filled_volume_m3` adds up each fill's flow times its day's uncovered time.
- `total_volume_m3` and `total_mean_m3s` are for measured and filled water together, over the whole time. They're null if any time is neither covered nor filled, and a season's `days_missing` counts the days with such time. A total mean may lie outside its day's lowest and highest.

## Field mishaps
### A mistyped ruler reading
Visits that can be compared with the logger are taken in order of time. One is `doubtful` if its correction is more than `max_drift_m` (0.001 to 200) from that of the last visit that counts, or from zero if there's none. The others count. A doubtful visit changes no flow or label. A visit with `"checked": true` is never doubtful, so to confirm one, withdraw it and post it again that way.
- A slip within `max_drift_m` counts, and so does any slip that's posted as checked. Later visits are measured from it, so it can make the honest ones doubtful. It can also set a low-flow record with no label, and any volunteer may check their own reading.
- Real drift of more than `max_drift_m` is doubted too, as is a logger that was set up that far from the ruler. Visits then stay doubtful, and flows stay provisional, until one is confirmed. Only the visit's reply, the list of visits and the station's `latest_visit` say so. A later visit hides a doubtful one from `latest_visit`, so read the list too.

### A visit during a storm
Read the ruler at a time when the logger records, such as on the hour, and post that time to the second. A visit at the very time of a height is compared with that height, whatever the creek is doing. Between two heights, it's compared with the straight line between them. If those differ by more than 0.03 m it can't be compared, even if it's checked, and neither height stands in. Its `correction_m` is then null, it isn't doubtful, and it corrects nothing.
- No rule can tell all of the creek's movement from drift. Between heights that differ by 0.03 m or less, up to that much can still be taken for drift, and so can a crest or a dip that comes and goes between them.
- A visit that can't be compared shows no real drift either, so flows may stay provisional until the next one.
- The 0.03 m doesn't apply in a gap or beside a move, where the nearest height stands in.

### A moved logger
Read the ruler just before the move, and again just after it, and post the second reading with `"logger_moved": true`. That visit splits the record, even while it can't be compared. Heights and visits before its time, and those from its time on, are compared and corrected as separate records. Water and coverage run across the split as usual.
- From a move on, the first visit that can be compared is never doubtful, so a slip in that one counts.
- The split is at the visit's time. A height that was logged during the move, or after it but before that time, gets the old correction, so have a hydrologist set it aside.
- Beside a move, as in a gap, a visit is compared with the nearest height on its own side, within 60 minutes. If the creek rose or fell meanwhile, all of that is taken for the logger's error. So move a logger while the creek is steady, and read the ruler at times when the logger records.
- With no such height the visit corrects nothing, which can happen if the logger reports less often than hourly, or misses a height.
- A move that nobody flags is taken for drift if it's within `max_drift_m`. A larger one makes the later visits doubtful, and its jump stays in the flows, which are provisional.

### A logger's error codes
Give each station a `min_height_m` and a higher `max_height_m`, from -100 to 100. A posted height outside that range, before correction, is skipped, whatever is saved for its time. So is a `height_m` that's null, or a string that isn't a number, such as `"NAN"`. A number in quotes is still that number. Any other fault, such as a missing `height_m`, a bad time or a `NAN` with no quotes, which isn't JSON, refuses the whole batch.
- The range applies to a height as it was sent, however many digits it has. One within it is rounded to the nearest millimeter, and a half goes away from zero. That's what's saved, and what decides between a repeat and a 409.
- A code within the range is saved as a height. The default range lets -99.9 in, and no range that has real heights near zero keeps out a code of 0. A day of such codes can be the driest day, with no label to warn of it.
- A real flood or drought beyond the range is skipped too, so leave room. It's then treated as time with no heights, and they have to be posted again once the range is wider. If that time is short enough to be bridged, a flood loses its crest and no report shows a gap.
- Changing the range does nothing to heights already saved, so a hydrologist has to remove old codes or set them aside. A `PUT` that leaves out the range sets it back to the default.

### A logger's clock that resets
A logger whose clock resets to 1970 is believed, so by default the reports then begin in 1970. After a second reset, a different height for one of those times gets 409 for its whole batch.

### A flood at midnight
A day's lowest and highest flows take in its own readings, and the flow at either midnight if its covered time reaches that. The flow there is on the straight line between the readings.
- So a day's highest flow may never have been read, and may be above every peak on that day, since peaks are readings.
- A midnight in a gap doesn't count, and a crest between two readings is still missed.

### False and hidden storms
A new curve that gives more flow can make a peak with no label, though the height never changed. And a storm isn't listed if the tail of an earlier one was higher within `storm_days`, even if the creek was low in between.

## Size and speed
With 3.5 million heights at one station, which is a century at one every 15 minutes, the server took about 95 MB at rest and a second to start. A report on all of them took 0.8 s.

Posting a visit goes through the station's other visits, which took 7 ms with 5,200 of them. So does showing a `latest_visit`, and 20 such stations were listed in 84 ms.

The lists of fills and set-asides have no pages, and get 507 if they need over 256 MiB. 46,000 fills with a basis of 2,000 letters each are listed in 0.3 s, but wouldn't fit if every byte had to be escaped in JSON. A list of 240 curves with 10,000 points each once got 500, while 20 callers were reading.

## The checks in detail
### Proved
These hold of the calculations, for every input on which they give an answer. Fetching their inputs is only tested.

**Heights and visits**
- Once a posted height has been read as a number, it's skipped just if it's outside the range. Otherwise it's rounded to the nearest millimeter, with a half away from zero, and stays in the range. Reading its digits is only tested.
- A height is corrected, and then converted by the latest curve that had begun when it was measured. It has no flow only if there's no such curve, or it's set aside.
- Its flow is on the curve's straight segment, to the nearest milliliter a second, and is never below zero. It's an estimate exactly when the corrected height is outside the curve's range.
- A visit's correction is the ruler's height less the logger's. The logger's is read at the visit's time, or off the line between the two heights around it. A visit on that line isn't compared if they differ by more than 0.03 m. So if the logger and the ruler are true, and the creek stayed between those heights, at most 0.03 m is taken for drift. In a gap or beside a move, the nearer height within 60 minutes stands in. So between heights that are at most an hour apart, a visit with a move on just one side is always compared.
- Only visits that count correct heights. One that can be compared counts if it's checked, or is the first from a move on, or its correction is within `max_drift_m` of the last that counts (of zero, if there's none). No other does.
- Between visits that count, the correction follows a straight line, to the millimeter. Before the first and after the last, it's held and is provisional. No comparison or correction reaches across a move.

**Days and seasons**
- A day's water is the area under its flows, to half a milliliter where midnight falls between two heights. A gap adds neither water nor coverage, and no second is covered twice.
- Days in a row add up to exactly the water and coverage of their whole time. Each day that's asked for is in exactly one season.
- A day's lowest and highest flows come from its own readings, and from each midnight that its covered time reaches. Its measured mean is never outside them.
- A day is an estimate, or provisional, exactly when its lowest or highest flow is, or any flow that went into its water. A driest day, a week or a season takes its labels from its water alone.
- A fill counts for just its day's uncovered seconds. It changes no measured figure or label, and no peak.
- A day or a season has a total exactly when every second is covered or filled, and `days_missing` counts the days that fall short. Measured and filled water are added before they're rounded.

**Records**
- In a driest day or week, a filled day counts at the higher of its measured and total means, and any other at its measured mean. So a fill never makes one drier. It's `filled` exactly when one of its days' total means was the higher.
- Every day of a driest day or week has enough coverage, whatever fills there are. They're listed driest first, the earliest wins a tie, and no two share a day. One is left out only if it overlaps a listed one that beats it, or the list is full of those that do.
- A peak is the highest reading within `storm_days` days, or the earliest of equals, if it's also higher than the reading before it. So no two peaks are that close. All are found, and sorted highest first, and then by time.
- Exceedance ranks each day with enough coverage once, and no other. With `filled=true`, each filled day is ranked once too, at its total mean.
- A percent's flow is the highest daily mean that was reached on that share of the days. It has the labels of the measured water of every day with that mean, and is `filled` if one of them was ranked as filled.

**Replies**
- Each listed height, day, season, low-flow record, peak and exceedance flow has the figures and labels that were calculated for it.
- The search for a station's latest visit finds that station's last one, with the reading, flags, observer and note that were saved. It finds none only if there are none.

**Who may change what.** These hold for every route, and are also checked at each write. They trust sign-in and the store.
- A height or a visit is never overwritten, and a new height is within its station's range.
- Heights come from the station's own logger or a hydrologist, and only a hydrologist removes them. The check that a key is that station's logger is only tested.
- Visits come from a volunteer or a hydrologist, and only the observer or a hydrologist withdraws one.
- Only a hydrologist changes stations, curves, set-asides, fills and keys.

It's also proved that the routes on keys are only for a hydrologist, and that those on visits need a sign-in.

### Only tested
- **What goes into the calculations, and how replies are written.** That takes in fetching the right rows in order (such as the last height before an outage, or each visit's flags), time zones, the dates on which seasons begin, which days and settings a report is given, cutting the peaks to `limit`, and writing out times and JSON. The five reports are compared with a separate minute-by-minute model on made-up creeks, in their figures, dates and labels. So are the `correction_m` and `doubtful` that each visit shows.
- **That a station's `latest_visit` is the last entry in its own list of visits.** The search is proved, but not that each station shows what was found for it, nor the visit's `correction_m` and `doubtful`. It's compared with the list, and with the model.
- **That a set-aside height affects no correction,** since passing over it is part of fetching a visit's heights. The model is given a creek without those heights, and the server has to agree with it. That an undo brings back the old figures is tested on one creek.
- **That valid requests are accepted,** and save what was sent. A server that refused everything would keep the rules on writes. So it's only tested, on drawn batches, that an error code, a null, or an unreadable or over-precise height doesn't cost the rest of its batch, and that `skipped` is right.
- **Sign-in and privacy.** A logger can't read visits. The check on who may see a `latest_visit` is proved to pass just volunteers and hydrologists, but it's only tested that the routes use it. Strangers and loggers get the same replies whoever made a visit and whatever its note says, and only a hydrologist's replies depend on a key that hasn't been used. A visit's correction is public, so its time and reading can be worked out from the heights.
- **Failures and races.** A crash or a full disk loses no accepted height or fill, and of two different heights, visits or overlapping set-asides that are posted at once for the same time, just one is saved.

### Checked at run time
The running program checks for overflow, and checks the limits that are written on types, such as a height's range, a curve's rising points and the order of a station's curves and visits. Each write checks that no two set-asides share an instant.

test/largest.py tries the greatest flow, ten years of heights, full batches of error codes and over-precise heights, a height of nearly two million digits, a thousand moves, a thousand stations' latest visits, a set-aside for every day of ten years, and 126 years of fills, with their low flows.
