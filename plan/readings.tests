fn is_resolved(take short: List<Nanoseconds>, take long: List<Nanoseconds>) -> Bool {
  Readings { short, long }.is_resolved(resolution_ns: 100)
}

test is_resolved {
  [0, 0], [1000, 1000]       => true
  [0, 0], [999, 9000]        => false
  [5000, 5000], [5000, 5999] => false
  [5000, 5000], [5000, 6000] => true
  [9000, 9000], [5000, 5000] => true
  [9000, 9000], [25, 25]     => false
  [], []                     => false
}

fn block_shows_work(take short: List<Nanoseconds>, take long: List<Nanoseconds>) -> Bool {
  Readings { short, long }.block_shows_work(resolution_ns: 100)
}

test block_shows_work {
  [500, 500], [1500, 1500]    => true
  [500, 500], [1499, 9000]    => false
  [90_000, 500], [1500, 1500] => true
  [], []                      => false
}
