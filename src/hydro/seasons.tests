fn day(text: Str) -> DayNumber {
  (Date.parse(text) else panic("that isn't a date")).day_number()
}

fn shown(seasons: [Season]) -> List<Text> {
  seasons.map(it => "{Date.from_day_number(it.first)} {Date.from_day_number(it.last)}")
}

test "winter runs over the new year, and takes in a leap day" {
  expect shown(covering(four, day("2024-02-29"), day("2024-03-01")))
    == ["2023-12-01 2024-02-29", "2024-03-01 2024-05-31"]
}

test "a season starts on a day that every year has" {
  expect Start.read("10-01") == Start { month: 10, day: 1 }
  expect Start.read(each("02-29", "13-01", "04-31", "4-1", "")) is none
}

type DayOfYear = Int where 0 <= it < 365
type Days = Int where 0 <= it <= 800

test "seasons leave no day out and count none twice" (
  one: DayOfYear,
  more: List<DayOfYear>,
  skip: Days,
  length: Days,
) {
  starts = (more + [one]).map(n => {
    date = Date.from_day_number(day("2001-01-01") + n)
    Start { month: date.month, day: date.day }
  })

  first = day("2023-01-01") + skip
  seasons = covering(starts, first, first + length)
  expect seasons[0].first <= first <= seasons[0].last
  expect seasons.last() is some(end) and end.first <= first + length <= end.last
  for i in 1..seasons.size { expect seasons[i].first == seasons[i - 1].last + 1 }

  // A season runs from one of the starts until just before the next.
  for season in seasons {
    for number in season.first..=season.last + 1 {
      date = Date.from_day_number(number)
      is_start = starts.has(Start { month: date.month, day: date.day })
      expect is_start == (number == season.first or number == season.last + 1)
    }
  }
}
