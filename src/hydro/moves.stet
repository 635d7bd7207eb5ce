// Once a logger has been moved, its heights say nothing about its earlier error, nor the earlier
// ones about its new error. So each move splits the record.
import ./units { Instant }

// The times of the visits just before which the logger was moved.
pub data Moves { times: List<Instant> = [] }
  where every i in 1..times.size { times[i - 1] < times[i] }

// Whether these two times are in different parts of the record. A move's own time is in the part
// that it begins.
pub fn Moves.splits(self, a: Int, b: Int) -> Bool {
  claim result == @times.any(moved => (a < moved) != (b < moved))

  next = @times.get(@times.partition_point(moved => moved <= min(a, b))) else return false
  next <= max(a, b)
}
