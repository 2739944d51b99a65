// Compares candidates that keep what their calls make, so that their slow calls get slower as the
// batches grow.

import fairbench { Batch, Comparison, Options }

const tick = 100
const overhead_ns = 25
const old_and_new: List<Text> = ["old", "new"]

// A call pushes one item. If the array is full, it's first copied to one with more room.
data Array {
  room: Int,
  push_ns: Int = 2,
  copy_ns: Int = 2,
  growth_percent: Int = 200,
  items: Int = 0,
}

fn Array.time(edit self, calls: Int) -> Int {
  var elapsed_ns = calls * @push_ns
  @items += calls
  while @items > @room {
    elapsed_ns += @room * @copy_ns
    @room = (@room * @growth_percent).ceil_div(100)
  }

  elapsed_ns
}

fn is_unmeasurable(comparison: Comparison) -> Bool {
  _ = comparison.report() catch :unmeasurable(_) { return true }
  false
}

test "pushing onto an array ends in a report or in :unmeasurable, without huge batches" {
  room = each(1..=100)
  var comparison = Comparison.new(old_and_new, tick), arrays = [Array { room }; 2]
  while comparison.next() is some(batch) {
    expect batch.calls <= 1 << 27
    comparison.record(batch, overhead_ns + arrays[batch.candidate].time(batch.calls))
  }

  expect not is_unmeasurable(comparison) or room != 16
}
