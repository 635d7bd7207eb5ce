// Divides years into seasons.
import time { Date, DayNumber }

// The day on which a season begins each year, as in 04-15. It can't be February 29.
pub type Start { month: time.Month, day: time.Day }

pub Start is Shown {
  fn text(self) -> Text { "{@month.zero_pad(2)}-{@day.zero_pad(2)}" }
}

pub Start is FromText {
  misfit = "must be a month and a day that every year has, as in 04-15"

  fn read(text: Str) -> Start? {
    date = try Date.parse("2001-{text}")
    Start { month: date.month, day: date.day }
  }
}

// Spring, summer, fall and winter.
pub const four: List<Start> = [
  Start { month: 3, day: 1 },
  Start { month: 6, day: 1 },
  Start { month: 9, day: 1 },
  Start { month: 12, day: 1 },
]

pub data Season { first: DayNumber, last: DayNumber }

// Returns, in order, each whole season that has a day from `first` to `last`. A season lasts until
// the next one starts.
pub fn covering(starts: [Start], first: DayNumber, last: DayNumber) -> List<Season> {
  claim every season in result {
    season.first <= season.last and season.first <= last and first <= season.last
  }

  // The seasons take in all of the dates.
  spec is_asked = not starts.is_empty() and first <= last
  claim if is_asked {
    result.size > 0 and result[0].first <= first and last <= result[result.size - 1].last
  }

  // No day falls between two seasons, or in both.
  claim every i in 1..result.size { result[i].first == result[i - 1].last + 1 }

  var begins = List<DayNumber>()
  (first_year, last_year) = (Date.from_day_number(first).year, Date.from_day_number(last).year)
  for year in first_year - 1..last_year + 2 {
    invariant if is_asked and year > last_year + 1 { begins.any(day => day > last) }

    for i, start in starts {
      invariant if is_asked and (year >= first_year or i > 0) { begins.any(day => day <= first) }

      date = Date.of(year, start.month, start.day) else panic("every year of a record has this day")
      begins.push(date.day_number())
    }
  }

  begins.sort()
  begins.dedup()
  prove if is_asked { begins[0] <= first and last < begins[begins.size - 1] }

  var found = List<Season>()
  for i in 1..begins.size {
    invariant if found.last() is some(latest) {
      first < begins[i - 1] and (begins[i - 1] > last or latest.last + 1 == begins[i - 1])
    }

    invariant if is_asked {
      match found.last() {
        none => begins[i - 1] <= first
        some(latest) =>
          found[0].first <= first and (latest.last >= last or latest.last + 1 == begins[i - 1])
      }
    }

    if begins[i - 1] <= last and first < begins[i] {
      found.push(Season { first: begins[i - 1], last: begins[i] - 1 })
    }
  }

  found
}
