// The report on storm peaks.
import server/scenarios
import /src/main { with_server }
import /src/model { Mark }
import ./helpers {
  add_station, bent, column, date_text, hourly, HoursLater, hydrologist, minute_text, post_heights,
  post_marks, post_neighbors, put_curve, rated_mill, read_mill,
}

with scenarios

test "a storm's peak is its highest reading, whichever dates are asked for" {
  with_server(() => {
    post_marks(
      rated_mill(),
      hourly("2026-11-01", 10 * 24, hour => match hour {
        47 => 2500
        48..=60 => 1500
        230 => 2000
        else => 1000
      }),
    )

    listed = read_mill("peaks")
    expect column(listed, "peaks", "at") == `"2026-11-02T23:00:00Z" "2026-11-10T14:00:00Z"`
    expect column(listed, "peaks", "flow_m3s") == "13.000000 9.000000"
    expect column(listed, "peaks", "estimated") == "true false"
    expect column(listed, "peaks", "near_gap") == "false true"
    expect column(read_mill("peaks?limit=1"), "peaks", "flow_m3s") == "13.000000"
    expect column(read_mill("peaks?storm_days=8"), "peaks", "flow_m3s") == "13.000000"

    // The first storm's tail is on this day, and isn't a peak.
    expect column(read_mill("peaks?from=2026-11-03"), "peaks", "flow_m3s") == "9.000000"
  })
}

test "an outage doesn't make a second storm of the first one's tail" {
  with_server(() => {
    // The creek peaks on the 2nd and then only falls. The logger is out on the 4th and the 5th.
    post_marks(
      rated_mill(),
      hourly("2026-11-01", 8 * 24, hour => match hour {
        0..=23 => 200
        72..=119 => none
        else => 1024 - hour
      }),
    )

    expect column(read_mill("peaks"), "peaks", "at") == `"2026-11-02T00:00:00Z"`
    expect read_mill("peaks?from=2026-11-05").int_at("peaks.size") == 0
  })
}

test "a record that begins steady or falling doesn't begin with a peak" {
  steady_hours = each(1, 30)
  with_server(() => {
    marks = hourly("2026-11-01", 4 * 24, hour => if hour < steady_hours { 1000 } else { 900 })
    post_marks(rated_mill(), marks)

    expect column(read_mill("peaks"), "peaks", "at") == ""
  })
}

test "a flood that rose during an outage is a peak, even with just one height" {
  with_server(() => {
    _ = post_heights(rated_mill(), [
      ("2026-01-01T00:00:00Z", "0.2"),
      ("2026-11-10T00:00:00Z", "2"),
      ("2026-11-20T00:00:00Z", "0.2"),
    ])
    listed = read_mill("peaks?from=2026-11-10")
    expect column(listed, "peaks", "flow_m3s") == "9.000000"
    expect column(listed, "peaks", "near_gap") == "true"
  })
}

// A logger that reports after some hours, with a height in tenths of a meter.
type Tenths = Int where 0 <= it <= 9
type PatchyRecord = List<(HoursLater, Tenths)> where it.size <= 12
type StormDays = Int where 1 <= it <= 3

test "whatever outages there are, each peak is a rise, and no clear rise is missed" (
  steps: PatchyRecord,
  curve_hour: HoursLater,
  from_hour: HoursLater,
  storm_days: StormDays,
) {
  set_time_limit(120s)
  marks = List.filled_by(steps.size, i => Mark {
    minute: 60 * steps[..i + 1].sum(step => step.0),
    mm: 100 * steps[i].1,
  })

  with_server(() => {
    post_neighbors()
    post_marks(add_station("mill"), marks)
    _ = put_curve(hydrologist(), minute_text(60 * curve_hour), bent)
    first_day = from_hour / 24
    peaks = read_mill("peaks?from={date_text(first_day)}&storm_days={storm_days}&limit=100")
    listed = List.filled_by(peaks.int_at("peaks.size"), i => peaks.text_at("peaks.{i}.at"))

    rated = marks.filter(mark => mark.minute >= 60 * curve_hour)
    for i, mark in rated {
      is_rise = i > 0 and rated[i - 1].mm < mark.mm
      near = rated.filter(it => (it.minute / 1440 - mark.minute / 1440).abs() <= storm_days)
      is_clear = near.all(it => it == mark or it.mm < mark.mm) and mark.minute / 1440 >= first_day
      if listed.has(minute_text(mark.minute)) {
        expect is_rise
      } else {
        expect not (is_rise and is_clear)
      }
    }
  })
}
