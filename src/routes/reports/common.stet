// What several reports use.
import error
import time { DayNumber }
import server/http
import /src/hydro/days { Day }
import /src/record { Record }
import /src/routes/wire { RecordDate }

// Both ends are included. One that's left out is the station's first or last day with a height or
// a fill.
pub data Dates is http.Query { from: RecordDate?, to: RecordDate? }

// Returns the first and last days to report on, or none if there aren't any.
pub fn Dates.span(self, station: Record) -> (DayNumber, DayNumber)? {
  if @from is some(from) and @to is some(to) { error.check(from <= to, "from is after to") }
  recorded = station.span()
  first = try (@from.map(date => date.day_number()) else recorded.map(span => span.0))
  last = try (@to.map(date => date.day_number()) else recorded.map(span => span.1))
  if first <= last { (first, last) } else { none }
}

pub fn Dates.days(self, station: Record) -> List<Day> {
  (first, last) = @span(station) else return []
  station.days(first, last)
}

// How many low-flow records or peaks to list.
pub type Limit = Int where 1 <= it <= 1000

pub type Share = Decimal(2)

// This rounds down, so that 100 means that nothing is missing.
pub fn percent_of(part: Int, whole: Int) -> Share {
  require part >= 0, whole > 0
  claim result.units * whole <= part * 10_000 < (result.units + 1) * whole

  Share.units(part * 10_000 / whole)
}

// Whether these are the labels of a figure that's made from the water of all these days.
pub spec fn are_labels_of(estimated: Bool, provisional: Bool, within: [Day]) -> Bool {
  estimated == within.any(day => day.water.labels.is_estimate)
    and provisional == within.any(day => day.water.labels.is_provisional)
}
