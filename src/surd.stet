// Exact signs of sums with square roots in them. No root is ever taken.
import big { Integer }
import ./exact { Bracket, Nested, Number }

// The number whole + scale·√k. The radicand k is kept by whoever holds it, and isn't negative.
pub data Surd { whole: Integer, scale: Integer }

pub spec fn Surd.value(self, k: Integer) -> Number {
  require k.value() >= 0

  Number { whole: @whole.value(), scale: @scale.value(), radicand: k.value() }
}

// Returns -1, 0 or 1. Since x·|x| only grows with x, a + b has the sign of a·|a| + b·|b|.
pub fn Surd.sign(self, k: Integer) -> Int {
  proved require k.value() >= 0
  claim result == @value(k).sign()

  // Take any fractions on either side of √k, which may be equal. If the sum has the same sign with
  // each of them in place of √k, that's the result.
  claim every bracket: Bracket, sign: Int {
    if @value(k).has_sign_across(bracket, sign) { result == sign }
  } by {
    exact.sign_is_bracketed(@value(k), bracket, sign)
  }

  signed_square(@whole).add(signed_square(@scale).mul(k)).sign()
}

// Returns the sign of a + b·√m, where a and b both have the radicand k.
pub fn sign_with_two_roots(a: Surd, b: Surd, k: Integer, m: Integer) -> Int {
  proved require k.value() >= 0 and m.value() >= 0
  spec sum = Nested { whole: a.value(k), scale: b.value(k), radicand: m.value() }
  claim result == sum.sign() by { exact.larger_term_wins(sum) }

  a_sign = a.sign(k)
  b_sign = b.sign(k) * m.sign()
  if a_sign * b_sign >= 0 { return (a_sign + b_sign).sign() }

  // The terms pull opposite ways, and the one with the larger square wins.
  a_squared = a.squared(k)
  b_squared = b.squared(k)
  difference = Surd {
    whole: a_squared.whole.sub(b_squared.whole.mul(m)),
    scale: a_squared.scale.sub(b_squared.scale.mul(m)),
  }

  a_sign * difference.sign(k)
}

fn Surd.squared(self, k: Integer) -> Surd {
  claim if k.value() >= 0 { result.value(k) == @value(k).times(@value(k)) }

  Surd {
    whole: @whole.mul(@whole).add(@scale.mul(@scale).mul(k)),
    scale: @whole.mul(@scale).mul_int(2),
  }
}

fn signed_square(n: Integer) -> Integer { n.mul(n.abs()) }
