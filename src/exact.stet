// Numbers with a square root in them, for claims and proofs, where there are only integers. None of
// this is built into the program.
part proofs/exact

// The real number whole + scale·√radicand.
pub spec data Number { whole: Int, scale: Int, radicand: Int } where radicand >= 0

// Two fractions, low/unit and high/unit, which may be equal.
pub spec data Bracket { low: Int, high: Int, unit: Int }

// The root of k is between the two fractions.
pub spec fn Bracket.holds_root(self, k: Int) -> Bool {
  @unit > 0 and @low >= 0 and @high >= 0 and @low * @low <= k * @unit * @unit <= @high * @high
}

// The number with root/unit in place of its root, times unit.
pub spec fn Number.at(self, root: Int, unit: Int) -> Int { @whole * unit + @scale * root }

// The number has this sign with either end of the bracket in place of its root.
pub spec fn Number.has_sign_across(self, bracket: Bracket, sign: Int) -> Bool {
  bracket.holds_root(@radicand)
    and @at(bracket.low, bracket.unit).sign() == sign
    and @at(bracket.high, bracket.unit).sign() == sign
}

pub spec fn Number.sign(self) -> Int {
  opaque

  claim -1 <= result <= 1
  claim if @scale == 0 or @radicand == 0 { result == @whole.sign() }

  (@whole * @whole.abs() + @scale * @scale.abs() * @radicand).sign()
}

// A sign that holds across a bracket is the number's own, and some bracket always shows it.
pub proof fn sign_is_exact(x: Number, sign: Int) {
  claim (x.sign() == sign) == any bracket: Bracket { x.has_sign_across(bracket, sign) }

  precise_enough(x, 1)
  prove every bracket: Bracket {
    if x.has_sign_across(bracket, sign) { x.sign() == sign }
  } by {
    sign_is_bracketed(x, bracket, sign)
  }
}

pub spec fn Number.plus(self, other: Number) -> Number {
  require @radicand == other.radicand
  claim if @sign() >= 0 and other.sign() >= 0 { result.sign() == max(@sign(), other.sign()) } by {
    sign_of_sum(self, other)
  }

  claim if @sign() <= 0 and other.sign() <= 0 { result.sign() == min(@sign(), other.sign()) } by {
    sign_of_sum(self, other)
  }

  Number { whole: @whole + other.whole, scale: @scale + other.scale, radicand: @radicand }
}

pub spec fn Number.plus_whole(self, n: Int) -> Number {
  @plus(Number { ..self, whole: n, scale: 0 })
}

pub spec fn Number.scaled(self, factor: Int) -> Number {
  claim result.sign() == product_sign(@sign(), factor) by { sign_of_multiple(self, factor) }

  Number { whole: @whole * factor, scale: @scale * factor, radicand: @radicand }
}

pub spec fn Number.times(self, other: Number) -> Number {
  require @radicand == other.radicand
  claim result.sign() == product_sign(@sign(), other.sign()) by { sign_of_product(self, other) }

  Number {
    whole: @whole * other.whole + @scale * other.scale * @radicand,
    scale: @whole * other.scale + @scale * other.whole,
    radicand: @radicand,
  }
}

// The real number whole + scale·√radicand, where `whole` and `scale` share a root of their own.
pub spec data Nested { whole: Number, scale: Number, radicand: Int }
  where radicand >= 0 and whole.radicand == scale.radicand

// The two may have different roots.
pub spec fn Number.minus(self, other: Number) -> Nested {
  Nested {
    whole: @plus_whole(-other.whole),
    scale: Number { ..self, whole: -other.scale, scale: 0 },
    radicand: other.radicand,
  }
}

// The number with root/unit in place of its outer root, times unit.
pub spec fn Nested.at(self, root: Int, unit: Int) -> Number {
  @whole.scaled(unit).plus(@scale.scaled(root))
}

pub spec fn Nested.has_sign_across(self, bracket: Bracket, sign: Int) -> Bool {
  bracket.holds_root(@radicand)
    and @at(bracket.low, bracket.unit).sign() == sign
    and @at(bracket.high, bracket.unit).sign() == sign
}

pub spec fn Nested.sign(self) -> Int {
  opaque

  claim -1 <= result <= 1

  @whole.signed_square().plus(@scale.signed_square().scaled(@radicand)).sign()
}

// A sign that holds across a bracket is the number's own, and some bracket shows any sign but 0. So
// the sign is 0 just when the number is, even if its roots are irrational, as in √2·√8 - 4.
pub proof fn nested_sign_is_exact(x: Nested, sign: Int) {
  require sign == 1 or sign == -1
  claim (x.sign() == sign) == any bracket: Bracket { x.has_sign_across(bracket, sign) }

  if x.sign() == sign { nested_precise_enough(x, 1) }
  prove every bracket: Bracket {
    if x.has_sign_across(bracket, sign) { x.sign() == sign }
  } by {
    nested_sign_is_bracketed(x, bracket, sign)
  }
}

// The number times its own size.
pub spec fn Number.signed_square(self) -> Number { @times(self).scaled(@sign()) }

pub spec fn product_sign(a: Int, b: Int) -> Int {
  if a == 0 or b == 0 { 0 } else if (a > 0) == (b > 0) { 1 } else { -1 }
}
