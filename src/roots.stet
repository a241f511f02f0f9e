// The one equation solver, which finds every depth and every share of a flow.

const relative_tolerance = 1e-10

// Two arguments, with a function's value at each. It's negative at `low`, and not at `high`.
data Bracket { low: F64, at_low: F64, high: F64, at_high: F64 }

// Far from where floats overflow or run out of digits.
spec fn is_ordinary(x: F64) -> Bool { 1e-20 <= x <= 1e20 }

// Within a ten-billionth.
pub spec fn is_just_below(low: F64, high: F64) -> Bool {
  low <= high and high - low <= 1e-10 * high
}

// Finds where `f` rises through zero, for an argument from `lowest` to `highest`. If it never does,
// returns exactly the limit that the search ran into.
//
// The search spreads out from `guess`, so that of several roots it finds one that's near. It moves
// by ratios, so `lowest` may be 0 and `highest` may be infinite, and `f` is called at neither.
pub fn solve_rising(guess: F64, lowest: F64, highest: F64, f: fn(F64) -> F64) -> F64 {
  require 0.0 <= lowest <= highest, guess > 0.0

  claim not (result < 0.0)

  // Between ordinary limits, the answer is one of them or else is just where `f` stops being
  // negative.
  spec is_bounded = is_ordinary(lowest) and is_ordinary(highest)
  claim if is_bounded { lowest <= result <= highest }
  claim if is_bounded { result == highest or f(result) >= 0.0 }
  claim if is_bounded {
    result == lowest or any below: F64 { is_just_below(below, result) and f(below) < 0.0 }
  }

  var x = guess.clamp(lowest, highest), ratio = 1.02
  var value = a_number(f(x))
  loop {
    invariant identical(value, f(x)) and not value.is_nan()
    invariant if is_bounded { lowest <= x <= highest }
    invariant 1.02 <= ratio <= 4.0 and not (x < 0.0)

    next = step_toward(if value < 0.0 { highest } else { lowest }, x, ratio)
    if next == x { return x }

    at_next = a_number(f(next))
    if value < 0.0 and at_next >= 0.0 {
      return narrow(Bracket { low: x, at_low: value, high: next, at_high: at_next }, f)
    }

    if value >= 0.0 and at_next < 0.0 {
      return narrow(Bracket { low: next, at_low: at_next, high: x, at_high: value }, f)
    }

    x = next
    value = at_next
    ratio = min(ratio * ratio, 4.0)
  }
}

// Never passes the limit, and only stands still once it's there.
fn step_toward(limit: F64, x: F64, ratio: F64) -> F64 {
  claim if limit >= 0.0 and not (x < 0.0) and ratio >= 1.0 { not (result < 0.0) }
  claim if is_ordinary(limit) and is_ordinary(x) and 1.02 <= ratio <= 4.0 {
    x < result <= limit or limit <= result < x or (x == limit and result == x)
  }

  if limit > x { min(x * ratio, limit) } else { max(x / ratio, limit) }
}

// Ridders' method. Each round at least halves the bracket, so a jump in `f` can't stall it.
fn narrow(start: Bracket, f: fn(F64) -> F64) -> F64 {
  spec is_sound = is_ordinary(start.low)
    and is_ordinary(start.high)
    and start.low <= start.high
    and f(start.low) < 0.0
    and f(start.high) >= 0.0
  claim if not (start.low < 0.0) and not (start.high < 0.0) { not (result < 0.0) }
  claim if is_sound { start.low <= result <= start.high and f(result) >= 0.0 }
  claim if is_sound {
    any below: F64 { is_just_below(below, result) and f(below) < 0.0 }
  }

  var bracket = start
  while bracket.high - bracket.low > relative_tolerance * bracket.high {
    invariant if not (start.low < 0.0) and not (start.high < 0.0) {
      not (bracket.low < 0.0) and not (bracket.high < 0.0)
    }

    invariant if is_sound { start.low <= bracket.low <= bracket.high <= start.high }
    invariant if is_sound { f(bracket.low) < 0.0 and f(bracket.high) >= 0.0 }

    middle = halfway(bracket.low, bracket.high)
    at_middle = a_number(f(middle))
    spread = (at_middle * at_middle - bracket.at_low * bracket.at_high).sqrt()
    estimate = middle - (middle - bracket.low) * at_middle / spread
    bracket.cut(middle, at_middle)

    // Estimates often close in from one side. Staying off the ends lets the last one cross over.
    margin = relative_tolerance * bracket.high / 2.0
    probe = min(max(estimate, bracket.low + margin), bracket.high - margin)
    if bracket.low < probe < bracket.high { bracket.cut(probe, a_number(f(probe))) }
  }

  prove if is_sound {
    is_just_below(bracket.low, bracket.high) and f(bracket.low) < 0.0
  }

  bracket.high
}

fn halfway(low: F64, high: F64) -> F64 {
  claim if not (low < 0.0) and not (high < 0.0) { not (result < 0.0) }
  claim if is_ordinary(low) and is_ordinary(high) and high - low > relative_tolerance * high {
    low <= result <= high
  }

  (low + high) / 2.0
}

fn Bracket.cut(edit self, x: F64, value: F64) {
  if value < 0.0 {
    @low = x
    @at_low = value
  } else {
    @high = x
    @at_high = value
  }
}

// A NaN would steer the search to a wrong answer that looks like any other.
fn a_number(value: F64) -> F64 {
  if value.is_nan() { panic("an equation has a value wherever it's searched") }
  value
}
