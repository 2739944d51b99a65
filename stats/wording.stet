// Writes a report for people to read.

part of report

pub Report is Shown {
  fn text(self) -> Text {
    var lines = List.filled_by(@names.size, i => "{@names[i]}: {cost_text(@costs_ns[i])}")
    for first in 0..@names.size {
      for second in first + 1..@names.size { lines.push(@pair_text(first, second)) }
    }

    lines.push(match @verdict() {
      :winner(named) => "Fastest: {@names[named]}"
      :inconclusive => "The evidence is insufficient to name the fastest."
    })

    lines.join("\n")
  }
}

// The costlier one goes on top, so that a wide gap isn't rounded to 0.
fn Report.pair_text(self, first: Size, second: Size) -> Text {
  (top, bottom) = if @ratio(first, second).value < 1.0 { (second, first) } else { (first, second) }
  finding = match @verdict_between(top, bottom) {
    :winner(named) => "{@names[named]} is faster"
    :inconclusive => "insufficient evidence"
  }

  "{@names[top]} / {@names[bottom]}: {ratio_text(@ratio(top, bottom))}, {finding}"
}

fn cost_text(cost: Estimate) -> Text {
  "{time_text(cost.value)} per call ({time_text(cost.low)} to {time_text(cost.high)})"
}

fn time_text(ns: F64) -> Text {
  if ns >= 1e9 { return "{(ns / 1e9).to_fixed(2)} s" }
  if ns >= 1e6 { return "{(ns / 1e6).to_fixed(2)} ms" }
  if ns >= 1e3 { return "{(ns / 1e3).to_fixed(2)} us" }
  "{ns.to_fixed(2)} ns"
}

fn ratio_text(ratio: Estimate) -> Text {
  // Rounding mustn't make an interval that excludes a tie seem to include one.
  var places = 3
  while ratio.low > 1.0 and ratio.low.to_fixed(places) == 1.0.to_fixed(places) { places += 1 }

  value = number_text(ratio.value, places)
  "{value} ({number_text(ratio.low, places)} to {number_text(ratio.high, places)})"
}

fn number_text(number: F64, places: Int) -> Text {
  if number == F64.infinity() { "infinity" } else { number.to_fixed(places) }
}
