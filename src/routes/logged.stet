// What a logger sends as a height, which may be an error code.
import json
import /src/hydro/units { Meters }

// An error code may be too large to be read as meters, as 9.9e37 is, or have too many decimals.
pub type Logged = meters(Meters) | other(json.Number)

pub Logged is Shown {
  fn text(self) -> Text {
    match self {
      :meters(meters) => meters.text()
      :other(number) => number.source
    }
  }
}

pub Logged is FromText {
  is_number = true
  misfit = "must be a number"

  fn read(text: Str) -> Logged? {
    if Meters.read(text) is some(meters) {
      :meters(meters)
    } else {
      :other(try json.Number.of(text))
    }
  }
}

pub fn Logged.to_meters(self) -> Meters? {
  if self is :meters(meters) { meters } else { none }
}

pub fn Logged.is_outside(self, low: Meters, high: Meters) -> Bool {
  match self {
    :meters(meters) => meters < low or meters > high
    :other(number) if number.float() is none => true  // It's too large even for a float.
    :other(number) => compare(number, low) == -1 or compare(number, high) == 1
  }
}

fn compare(number: json.Number, meters: Meters) -> Int? {
  number.compare(json.Number.of(meters.text()) else panic("meters print as a JSON number"))
}
