// A greedy search has no exact answer to meet. So its tests try the same lists each time, and hold
// it to a record of what it saves on them today. Raise their figures if it gets better.

// Over many lists, the entries that the program saves and that a rival choice does, and the
// program's lowest share of the rival's on any one list.
pub data Score { saved: Int = 0, rival: Int = 0, worst_percent: Int = 100 }

// `savings_on` draws a list from a seed, and returns what the program and the rival save on it.
pub fn score(list_count: Size, savings_on: fn(u32) -> (Int, Int)) -> Score {
  var total = Score {}
  for seed in 0..list_count {
    (ours, rival) = savings_on(u32(seed))
    total.saved += ours
    total.rival += rival
    if rival > 0 {
      total.worst_percent = min(total.worst_percent, ours * 100 / rival)
    }
  }

  total
}

pub fn expect_no_worse(now: Score, record: Score) {
  expect now.rival == record.rival  // Otherwise the lists or the rival have changed.
  expect now.saved >= record.saved
  expect now.worst_percent >= record.worst_percent
}
