// The range of profit that the bridge's chart covers.
import ./money { Money }

pub data Axis { low: Money, high: Money, ticks: List<Money> }

// The steps are usually small beside the profit, so the axis starts a little short of them, and not
// at zero. It has round ticks.
pub fn Axis.new(reported: Money, sellers_figure: Money) -> Axis {
  span = max((sellers_figure - reported).units, 100)
  gap = round_gap(span / 6)
  start = reported.units - span / 8
  from = (if reported >= 0 { max(start, 0) } else { start }).floor_div(gap)
  to = max(max(sellers_figure.units, reported.units).ceil_div(gap), from + 1)
  ticks = List.filled_by(to - from + 1, at => Money.units((from + at) * gap))
  Axis { low: ticks[0], high: ticks[ticks.size - 1], ticks }
}

// The first of 1, 2, 5, 10, 20 and so on that's at least `least`.
fn round_gap(least: Int) -> Int {
  var power = 1
  while power * 5 < least { power *= 10 }
  if power >= least { power } else if power * 2 >= least { power * 2 } else { power * 5 }
}

// Where the bar for a total begins, which is zero if the axis reaches it.
pub fn Axis.base(self) -> Money { Money(0).clamp(@low, @high) }

expect Axis(2_840_000, 3_894_100).ticks
  == List.filled_by(8, at => Money.units(260_000_000 + at * 20_000_000))

expect Axis(-100, 400).ticks == [-200, -100, 0, 100, 200, 300, 400]

test "the axis covers every step, with only a few ticks" (reported: i32, asked: u32) {
  (low, high) = (Money.units(reported), Money.units(Int(reported) + asked))
  axis = Axis(low, high)
  expect axis.low <= low and high <= axis.high and 2 <= axis.ticks.size <= 10
}
