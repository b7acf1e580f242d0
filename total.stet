// A total, and how a span adds to it.
import ./hole { Estimate }
import ./readings { Tick, first_tick }
import ./span { Span }
import ./window { Contents, contents, is_nonnegative, with_part }

// What a window holds. Uncovered ticks add nothing to the amount, or to its error, even if they're
// estimated.
pub data Total {
  amount: F64 = 0.0,  // In the readings' unit of rate, times ticks.
  error: F64 = 0.0,   // An estimate of how far off the amount may be, and not a bound.
  covered: Int = 0,
  uncovered: Int = 0,
  estimated_ticks: Int = 0,  // These are among the uncovered ones.
  estimated_amount: F64 = 0.0,
}

// The measured amount plus the estimated one. It isn't a field, so that a Total which a caller
// writes out without any estimates is still equal to the curve's.
pub fn Total.overall(self) -> F64 { @amount + @estimated_amount }

// Which of a total's amounts is meant: just the measured one, or that plus the estimated one.
pub type Basis = measured | overall

internal fn Total.amount_on(self, basis: Basis) -> F64 {
  match basis {
    :measured => @amount
    :overall => @overall()
  }
}

// Adds the part of a span that lies between two of its ticks.
internal fn Total.add(edit self, span: Span, from: Tick, to: Tick) {
  require span.from() <= from <= to <= span.to()
  proved require @covered >= 0 and @uncovered >= 0 and @covered + @uncovered <= from - first_tick
  proved require 0 <= @estimated_ticks <= @uncovered

  claim identical(@contents(), with_part((old self).contents(), span, from, to))
  claim if span is :uncovered(hole)
      and hole.is_nonnegative()
      and not (old @estimated_amount < 0.0) {
    not (@estimated_amount < 0.0)
  }

  claim if is_nonnegative([span], from, to) and not (old @amount < 0.0) { not (@amount < 0.0) }

  // A stretch that only touches a window has no say in its total.
  if from == to { return }

  match span {
    :covered(stretch, error) => {
      @amount += stretch.area(from, to)
      @error += error * (F64(to - from) / stretch.width())
      @covered += to - from
    }
    :uncovered(hole) => {
      @uncovered += to - from
      @add_estimate(hole.estimate(:forward, from, to))
      @add_estimate(hole.estimate(:backward, from, to))
    }
  }
}

fn Total.add_estimate(edit self, part: Estimate?) {
  proved require if part is some(estimate) {
    estimate.from <= estimate.to and 0 <= @estimated_ticks <= estimate.from - first_tick
  }

  estimate = part else return
  @estimated_ticks += estimate.to - estimate.from
  @estimated_amount += estimate.amount
}

// Every tick of a window is counted once, as either covered or uncovered, and only uncovered ones
// are estimated.
pub spec fn Total.accounts_for(self, from: Int, to: Int) -> Bool {
  @covered >= 0
    and @uncovered >= 0
    and @covered + @uncovered == to - from
    and 0 <= @estimated_ticks <= @uncovered
}

// The total is made of just the parts of the spans that are inside the window. This fixes every bit
// of it, so any two totals that meet it are the same.
internal spec fn Total.is_total_of(self, spans: [Span], from: Tick, to: Tick) -> Bool {
  identical(@contents(), contents(spans, from, to))
}

internal spec fn Total.contents(self) -> Contents {
  Contents {
    amount: @amount,
    error: @error,
    covered: @covered,
    uncovered: @uncovered,
    estimated_ticks: @estimated_ticks,
    estimated_amount: @estimated_amount,
  }
}
