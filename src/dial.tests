import ./frequency { Range }

type Offset = Int where -5 <= it <= 40
type Width = Int where 0 <= it <= 30
type Step = Int where 1 <= it <= 7

const low = 600_000

test "the nearest frequency left is the best of trying each one" (
  width: Width,
  step: Step,
  spans: List<(Offset, Offset)>,
  target: Offset,
) {
  var dial = Dial(Tuning { range: Range { low, high: low + width }, step })
  for (from, to) in spans.first_items(4) { dial.rule_out(low + from, low + to) }

  left = List
    .filled_by(width + 1, offset => offset)
    .filter(at => at % step == 0 and not spans.first_items(4).any(((from, to)) => from <= at <= to))
  expect dial.nearest_to(low + target)
    == left.min_by(at => ((at - target).abs(), at)).map(at => low + at)
}

test "the lower frequency wins a tie, and a high end that's off the steps isn't one" {
  var dial = Dial(Tuning { range: Range { low, high: low + 60 }, step: 25 })
  dial.rule_out(low + 25, low + 25)
  expect dial.nearest_to(low + 25) == low
  dial.rule_out(0, low)
  expect dial.nearest_to(low + 25) == low + 50
  dial.rule_out(low + 26, low + 50)
  expect dial.nearest_to(low + 25) is none
}
