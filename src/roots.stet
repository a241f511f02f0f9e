// The one equation solver, which finds every depth and every share of a flow.

const relative_tolerance = 1e-10

// Two arguments, with a function's value at each. It's negative at `low`, and not at `high`.
data Bracket { low: F64, at_low: F64, high: F64, at_high: F64 }

// Finds where `f` rises through zero, for an argument from `lowest` to `highest`. If it never does,
// returns exactly the limit that the search ran into.
//
// The search spreads out from `guess`, so that of several roots it finds one that's near. It moves
// by ratios, so `lowest` may be 0 and `highest` may be infinite, and `f` is called at neither.
pub fn solve_rising(guess: F64, lowest: F64, highest: F64, f: fn(F64) -> F64) -> F64 {
  require 0.0 <= lowest <= highest, guess > 0.0

  var x = guess.clamp(lowest, highest), ratio = 1.02
  var value = a_number(f(x))
  loop {
    next = if value < 0.0 { min(x * ratio, highest) } else { max(x / ratio, lowest) }
    if next == x { return x }

    at_next = a_number(f(next))
    if value < 0.0 and at_next >= 0.0 {
      return narrow(Bracket { low: x, at_low: value, high: next, at_high: at_next }, f)
    }

    if value >= 0.0 and at_next < 0.0 {
      return narrow(Bracket { low: next, at_low: at_next, high: x, at_high: value }, f)
    }

    x = next
    value = at_next
    ratio = min(ratio * ratio, 4.0)
  }
}

// Ridders' method. Each round at least halves the bracket, so a jump in `f` can't stall it.
fn narrow(start: Bracket, f: fn(F64) -> F64) -> F64 {
  var bracket = start
  while bracket.high - bracket.low > relative_tolerance * bracket.high {
    middle = (bracket.low + bracket.high) / 2.0
    at_middle = a_number(f(middle))
    spread = (at_middle * at_middle - bracket.at_low * bracket.at_high).sqrt()
    estimate = middle - (middle - bracket.low) * at_middle / spread
    bracket.cut(middle, at_middle)

    // Estimates often close in from one side. Staying off the ends lets the last one cross over.
    margin = relative_tolerance * bracket.high / 2.0
    probe = min(max(estimate, bracket.low + margin), bracket.high - margin)
    if bracket.low < probe < bracket.high { bracket.cut(probe, a_number(f(probe))) }
  }

  bracket.high
}

fn Bracket.cut(edit self, x: F64, value: F64) {
  if value < 0.0 {
    @low = x
    @at_low = value
  } else {
    @high = x
    @at_high = value
  }
}

// A NaN would steer the search to a wrong answer that looks like any other.
fn a_number(value: F64) -> F64 {
  if value.is_nan() { panic("an equation has a value wherever it's searched") }
  value
}
