// The stretches of time whose heights are set aside. Those are treated as never posted.
import ./units { Instant }

// Both ends are included.
pub data Stretch { from: Instant, to: Instant } where from <= to

pub data SetAsides { stretches: List<Stretch> }
  where every i in 1..stretches.size { stretches[i - 1].to < stretches[i].from }

// The stretch that this time is in, or none if it isn't set aside.
pub fn SetAsides.around(self, at: Instant) -> Stretch? {
  claim (result is not none) == @stretches.any(stretch => stretch.from <= at <= stretch.to)
  claim if result is some(found) { @stretches.has(found) and found.from <= at <= found.to }

  latest = try @stretches.get(@stretches.partition_point(stretch => stretch.from <= at) - 1)
  if at <= latest.to { latest } else { none }
}

pub fn SetAsides.has(self, at: Instant) -> Bool {
  claim result == @stretches.any(stretch => stretch.from <= at <= stretch.to)

  @around(at) is not none
}
