import ./units { Instant, Offset }

// There's a visit each second.
fn judged(offsets: [Offset?], checked: [Int] = [], moves: [Instant] = []) -> Findings {
  visits = List.filled_by(offsets.size, at => UnjudgedVisit {
    at,
    offset: offsets[at],
    is_checked: checked.has(at),
  })

  judge(visits, Moves { times: copy moves }, 0.1)
}

// Returns the times of the visits that count.
fn counted(offsets: [Offset?], checked: [Int] = [], moves: [Instant] = []) -> List<Int> {
  judged(offsets, checked, moves).drift().visits.map(visit => Int(visit.at))
}

test "a visit may be just max_drift from the last that counts, or from zero" {
  expect counted([0.1, 0.2, 0.1, 0, -0.1]) == [0, 1, 2, 3, 4]
  expect counted([0.101, -0.101, -0.1, 0.001, -0.201]) == [2]
  expect counted([]) == []
}

test "doubtful visits don't confirm each other" { expect counted([0, 0.5, 0.5, 0]) == [0, 3] }

test "a checked visit counts, and the next is measured from it" {
  expect counted([200, -200, 0, -199.9], checked: [0, 1]) == [0, 1, 3]
}

test "the first visit from a move on counts, and the next is measured from it" {
  expect counted([0, 0.5, 0, 0.6], moves: [1]) == [0, 1, 3]
  expect counted([0.5, 0], moves: [each(first_instant, -1, 0)]) == [0]
  expect counted([0.5, 0], moves: [2]) == [1]
}

test "a visit that can't be compared isn't doubtful, doesn't count, and isn't a move's first" {
  findings = judged([0, none, 0.5, none, 0], moves: [1])
  expect findings.visits.map(found => found.is_doubtful) == [false, false, false, false, true]
  expect findings.drift().visits.map(visit => Int(visit.at)) == [0, 2]
}
