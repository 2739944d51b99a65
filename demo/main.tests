import system { FakeLog, FakeStdout }

// Batches take 1 ms and 4 ms in turn, which settles calibration on the smallest sizes.
type SteppingClock { reads: Int = 0, now: Int = 0 }

SteppingClock is FineClock {
  fn nanos(edit self) -> Int {
    @now += [0, 1_000_000, 0, 4_000_000][@reads % 4]
    @reads += 1
    @now
  }
}

test "the demo runs every round and prints a report" {
  var stdout = FakeStdout.new()
  code = with Console = edit stdout, Log = FakeLog.new(), FineClock = SteppingClock {} { main() }
  expect code == 0

  // The same readings bring the same batches, and each finds the even numbers below its calls.
  var comparison = Comparison.new(["a", "b", "c"], resolution_ns: 100), found = 0
  while comparison.next() is some(batch) {
    found += batch.calls.ceil_div(2)
    comparison.record(batch, [1_000_000, 4_000_000][batch.number % 2])
  }

  output = stdout.out.utf8_lossy()
  expect output.starts_with("360 rounds, {found} numbers found\nscan: ")
  expect output.ends_with("The evidence is insufficient to name the fastest.\n")
}

test "the methods agree" {
  items = [0, 2, 4]
  wanted = each(0..6)
  expect is_found(each(Method.all), items, Set.of(items), wanted) == (wanted % 2 == 0)
}
