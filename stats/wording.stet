// Writes a report for people to read.

part of report

pub Report is Shown {
  fn text(self) -> Text {
    var lines = List.filled_by(@names.size, i => "{@names[i]}: {cost_text(@costs_ns[i])}")
    for first in 0..@names.size {
      for second in first + 1..@names.size { lines.push(@pair_text(first, second)) }
    }

    lines.push(match @verdict() {
      :winner(named) => "Fastest: {@names[named]}"
      :inconclusive => "The evidence is insufficient to name the fastest."
    })

    if @check is some(checked) {
      for candidate, finding in checked.findings {
        if finding is some(own) { lines.push(@finding_text(candidate, own, checked)) }
      }

      lines.push(@outcome_text(checked))
    }

    lines.join("\n")
  }
}

// The costlier one goes on top, so that a wide gap isn't rounded to 0.
fn Report.pair_text(self, first: Size, second: Size) -> Text {
  (top, bottom) = if @ratio(first, second).value < 1.0 { (second, first) } else { (first, second) }
  conclusion = match @verdict_between(top, bottom) {
    :winner(named) => "{@names[named]} is faster"
    :inconclusive => "insufficient evidence"
  }

  "{@names[top]} / {@names[bottom]}: {ratio_text(@ratio(top, bottom))}, {conclusion}"
}

fn Report.finding_text(self, candidate: Size, finding: check.Finding, checked: Check) -> Text {
  range = @ratio(candidate, checked.baseline)
  numbers = range_text(range, places_beside(range, check.upper_limit(checked.margin)))
  "{@names[candidate]} against {@names[checked.baseline]}: {numbers}, {finding.name}"
}

// Rounding mustn't hide which side of the limit an end of the range is on.
fn places_beside(range: Estimate, limit: F64) -> Int {
  var places = 3
  while is_mistaken_for(range.low, limit, places) or is_mistaken_for(range.high, limit, places) {
    places += 1
  }

  places
}

fn is_mistaken_for(end: F64, limit: F64, places: Int) -> Bool {
  end != limit and end.to_fixed(places) == limit.to_fixed(places)
}

fn Report.outcome_text(self, checked: Check) -> Text {
  percent = (100.0 * checked.margin).to_fixed(2)
  summary = "Check against {@names[checked.baseline]}, margin {percent}%: {checked.outcome.name}"
  blocks = checked.suggested_blocks else return summary
  "{summary}. Try one new comparison with {blocks} blocks"
}

fn cost_text(cost: Estimate) -> Text {
  "{time_text(cost.value)} per call ({time_text(cost.low)} to {time_text(cost.high)})"
}

fn time_text(ns: F64) -> Text {
  if ns >= 1e9 { return "{(ns / 1e9).to_fixed(2)} s" }
  if ns >= 1e6 { return "{(ns / 1e6).to_fixed(2)} ms" }
  if ns >= 1e3 { return "{(ns / 1e3).to_fixed(2)} us" }
  "{ns.to_fixed(2)} ns"
}

fn ratio_text(ratio: Estimate) -> Text {
  // Rounding mustn't make an interval that excludes a tie seem to include one.
  var places = 3
  while ratio.low > 1.0 and ratio.low.to_fixed(places) == 1.0.to_fixed(places) { places += 1 }
  range_text(ratio, places)
}

fn range_text(ratio: Estimate, places: Int) -> Text {
  value = number_text(ratio.value, places)
  "{value} ({number_text(ratio.low, places)} to {number_text(ratio.high, places)})"
}

fn number_text(number: F64, places: Int) -> Text {
  if number == F64.infinity() { "infinity" } else { number.to_fixed(places) }
}
