// Exact signs of sums with square roots in them. No root is ever taken.
import big { Integer }

// The number whole + scale·√k. The radicand k is kept by whoever holds it, and isn't negative.
pub data Surd { whole: Integer, scale: Integer }

// Returns -1, 0 or 1. Since x·|x| only grows with x, a + b has the sign of a·|a| + b·|b|.
pub fn Surd.sign(self, k: Integer) -> Int {
  // Take any fractions low/unit ≤ √k ≤ high/unit, which may be equal. If the sum has the same sign
  // with each of them in place of √k, that's the result.
  claim every low: Int, high: Int, unit: Int {
    if brackets(low, high, unit, k.value()) {
      with_low = (@whole.value() * unit + @scale.value() * low).sign()
      with_high = (@whole.value() * unit + @scale.value() * high).sign()
      if with_low == with_high { result == with_low }
    }
  } by {
    sign_is_bracketed(@whole.value(), @scale.value(), k.value(), low, high, unit)
  }

  signed_square(@whole).add(signed_square(@scale).mul(k)).sign()
}

// Returns the sign of a + b·√m, where a and b both have the radicand k.
pub fn sign_with_two_roots(a: Surd, b: Surd, k: Integer, m: Integer) -> Int {
  a_sign = a.sign(k)
  b_sign = b.sign(k) * m.sign()
  if a_sign * b_sign >= 0 { return (a_sign + b_sign).sign() }

  // The terms pull opposite ways, and the one with the larger square wins.
  a_squared = a.squared(k)
  b_squared = b.squared(k)
  difference = Surd {
    whole: a_squared.whole.sub(b_squared.whole.mul(m)),
    scale: a_squared.scale.sub(b_squared.scale.mul(m)),
  }

  a_sign * difference.sign(k)
}

fn Surd.squared(self, k: Integer) -> Surd {
  Surd {
    whole: @whole.mul(@whole).add(@scale.mul(@scale).mul(k)),
    scale: @whole.mul(@scale).mul_int(2),
  }
}

fn signed_square(n: Integer) -> Integer { n.mul(n.abs()) }

pub spec fn brackets(low: Int, high: Int, unit: Int, k: Int) -> Bool {
  unit > 0 and low >= 0 and high >= 0 and low * low <= k * unit * unit <= high * high
}

proof fn sign_is_bracketed(a: Int, b: Int, k: Int, low: Int, high: Int, unit: Int) {
  claim if brackets(low, high, unit, k)
      and (a * unit + b * low).sign() == (a * unit + b * high).sign() {
    (a * a.abs() + b * b.abs() * k).sign() == (a * unit + b * low).sign()
  }

  if not brackets(low, high, unit, k) { return }
  squares_keep_sign(a, unit, b, low)
  squares_keep_sign(a, unit, b, high)
  scaling_keeps_sign(a * a.abs() + b * b.abs() * k, unit * unit)
}

proof fn squares_keep_sign(a: Int, p: Int, b: Int, q: Int) {
  require p >= 0, q >= 0
  claim (a * a.abs() * p * p + b * b.abs() * q * q).sign() == (a * p + b * q).sign()

  signed_squares(a * p, b * q)
}

proof fn signed_squares(x: Int, y: Int) {
  claim (x * x.abs() + y * y.abs()).sign() == (x + y).sign()
}

proof fn scaling_keeps_sign(x: Int, factor: Int) {
  require factor > 0
  claim (x * factor).sign() == x.sign()
}
