// Converts times between what's sent over HTTP and what's stored.
import error
import time { Date, Timestamp }
import /src/hydro/units { Instant }

pub type RecordDate = Date where 1900 <= it.year <= 2199, "must be from 1900 to 2199"

// How far ahead of ours a logger's or a volunteer's clock may run.
const clock_allowance = 1h

// Drops any fraction of a second.
pub fn instant(sent: Timestamp) -> Instant {
  Instant.of(sent.to_parts().0) else fail error.bad_request("a time must be from 1900 to 2199")
}

// The time of a measurement, which can't have been made in the future.
pub fn measured_at(sent: Timestamp, now: Moment) -> Instant {
  error.check(sent.moment() <= now + clock_allowance, "{sent.moment()} is in the future")
  instant(sent)
}

pub fn timestamp(at: Instant) -> Timestamp { Timestamp.of(Moment.from_seconds(at)) }
