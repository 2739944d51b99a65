// Compares three ways to look for a number in a sorted list, on the real clock.
import fairbench { Comparison }

type Method = scan | bisect | hash

const item_count = 256

fn is_found(method: Method, items: [Int], set: Set<Int>, wanted: Int) -> Bool {
  match method {
    :scan => items.has(wanted)
    :bisect => items.get(items.partition_point(item => item < wanted)) == wanted
    :hash => set.has(wanted)
  }
}

fn main() {
  items = List.filled_by(item_count, i => 2 * i)
  set = Set.of(items)

  var comparison = Comparison.new(Method.all.map(method => "{method.name}"), resolution_ns: 100)
  var found = 0
  while comparison.next() is some(batch) {
    method = Method.all[batch.candidate]
    start = FineClock.nanos()

    // The input varies and every answer is used, so that the compiler can't skip the work.
    for call in 0..batch.calls {
      found += Int(is_found(method, items, set, call % (2 * item_count)))
    }

    comparison.record(batch, FineClock.nanos() - start)
  }

  Console.print("{comparison.planned_rounds} rounds, {found} numbers found")
  Console.print("{comparison.report()}")
}
