// Compares candidates that keep what their calls make, so that their slow calls get slower as the
// batches grow.

import fairbench { Batch, Comparison, Options }
import random
import ./helpers { drive, old_and_new, overhead_ns, rounded_ns, tick }

// A call pushes one item. If the array is full, it's first copied to one with more room.
data Array {
  room: Int,
  push_ns: Int = 2,
  copy_ns: Int = 2,
  growth_percent: Int = 200,
  items: Int = 0,
}

fn Array.time(edit self, calls: Int) -> Int {
  var elapsed_ns = calls * @push_ns
  @items += calls
  while @items > @room {
    elapsed_ns += @room * @copy_ns
    @room = (@room * @growth_percent).ceil_div(100)
  }

  elapsed_ns
}

fn is_unmeasurable(comparison: Comparison) -> Bool {
  _ = comparison.report() catch :unmeasurable(_) { return true }
  false
}

test "pushing onto an array ends in a report or in :unmeasurable, without huge batches" {
  room = each(1..=100)
  var comparison = Comparison.new(old_and_new, tick), arrays = [Array { room }; 2]
  _ = drive(edit comparison, batch => {
    expect batch.calls <= 1 << 27
    overhead_ns + arrays[batch.candidate].time(batch.calls)
  })

  expect not is_unmeasurable(comparison) or room != 16
}

fn with_room_for_ten(options: Options) -> (Comparison, List<Batch>) {
  var comparison = Comparison.new(old_and_new, tick, options), arrays = [Array { room: 10 }; 2]
  batches = drive(edit comparison, batch => overhead_ns + arrays[batch.candidate].time(batch.calls))
  (comparison, batches)
}

test "an array with room for ten ends the comparison at its sixth overrun" {
  (comparison, batches) = with_room_for_ten(Options {})
  expect batches.size == 48 and batches.all(batch => batch.candidate == 0)
  expect batches[47].calls == 1 << 25
  expect comparison.block_forecast_ns is none
  expect comparison.report() fails :unmeasurable("old")
}

test "that last trial is no overrun if it's at the largest sizes" {
  (comparison, batches) = with_room_for_ten(Options { max_calls: 1 << 25 })
  expect batches.count(batch => batch.place is none) == 144
  expect comparison.report().verdict() == :inconclusive
}

type Room = Int where 1 <= it <= 10_000
type Cost = Int where 1 <= it <= 1000
type Growth = Int where 125 <= it <= 800
type Target = Int where 200_000 <= it <= 20_000_000

// The overhead and one push stay under a tenth of the target.
test "however an array grows, no batch's pushes take 500 times the target" (
  room: Room,
  push_ns: Cost,
  copy_ns: Cost,
  drawn_growth: Growth,
  min_batch_ns: Target,
  paused_batch: u8,
) {
  fixed_ns = each(overhead_ns, 10_000)
  array = Array { room, push_ns, copy_ns, growth_percent: each(200, drawn_growth) }
  var comparison = Comparison.new(old_and_new, tick, Options { blocks: 2, min_batch_ns })
  var arrays = [array; 2]
  _ = drive(edit comparison, batch => {
    expect batch.calls * push_ns < 500 * min_batch_ns
    pause_ns = if batch.number == paused_batch { 1_000_000_000 } else { 0 }
    fixed_ns + pause_ns + arrays[batch.candidate].time(batch.calls)
  })
}

// Whether there's a report. `time` gives a batch's nanoseconds.
fn gets_report(seed: Int, time: fn(Batch) -> F64) -> Bool {
  var comparison = Comparison.new(old_and_new, tick, Options { seed })
  _ = drive(edit comparison, batch => rounded_ns(time(batch)))
  _ = comparison.report() catch _ { return false }
  true
}

test "slow calls and a large overhead get their reports, though every reading is noisy" {
  (fixed_ns, call_ns) = each((25.0, 1e9), (1e9, 10.0))
  reports = List.filled_by(200, seed => seed).count(seed => {
    var rng = random.new(-1 - seed)
    gets_report(seed, batch => {
      (fixed_ns + call_ns * F64((batch.candidate + 1) * batch.calls)) * (0.3 * rng.normal()).exp()
    })
  })

  expect reports >= 195
}

test "an overhead that varies by five times the target doesn't cost the report" {
  var rng = random.new(each(0..200))
  expect gets_report(0, batch => 50_000.0 + 1e7 * rng.float() + 100.0 * F64(batch.calls))
}
