part of exact

pub proof fn sign_is_bracketed(x: Number, bracket: Bracket, sign: Int) {
  require x.has_sign_across(bracket, sign)
  claim x.sign() == sign

  unfold x.sign()
  squares_keep_sign(x.whole, bracket.unit, x.scale, bracket.low)
  squares_keep_sign(x.whole, bracket.unit, x.scale, bracket.high)
  sign_between(
    x.whole * x.whole.abs() * bracket.unit * bracket.unit,
    x.scale * x.scale.abs(),
    bracket.low * bracket.low,
    x.radicand * bracket.unit * bracket.unit,
    bracket.high * bracket.high,
  )
}

proof fn sign_between(a: Int, b: Int, low: Int, middle: Int, high: Int) {
  require low <= middle <= high, (a + b * low).sign() == (a + b * high).sign()
  claim (a + b * middle).sign() == (a + b * low).sign()
}

proof fn squares_keep_sign(a: Int, p: Int, b: Int, q: Int) {
  require p >= 0, q >= 0
  claim (a * a.abs() * p * p + b * b.abs() * q * q).sign() == (a * p + b * q).sign()

  signed_squares(a * p, b * q)
}

pub proof fn signed_squares(x: Int, y: Int) {
  claim (x * x.abs() + y * y.abs()).sign() == (x + y).sign()
}

pub proof fn sign_multiplies(a: Int, b: Int) { claim (a * b).sign() == product_sign(a, b) }

spec fn floor_root(n: Int) -> Int {
  opaque

  require n >= 0
  claim result >= 0 and result * result <= n < (result + 1) * (result + 1)

  if n == 0 { return 0 }
  below = floor_root(n - 1)
  if (below + 1) * (below + 1) <= n { below + 1 } else { below }
}

// The nearest fractions to √k on each side that have this unit.
pub spec fn bracket_of(k: Int, unit: Int) -> Bracket {
  opaque

  require k >= 0, unit > 0
  claim result.unit == unit and result.holds_root(k)
  claim result.high == result.low
    or (result.high == result.low + 1
      and result.low * result.low < k * unit * unit < result.high * result.high)

  low = floor_root(k * unit * unit)
  Bracket { low, high: if low * low == k * unit * unit { low } else { low + 1 }, unit }
}

proof fn bracket_is_tight(k: Int, unit: Int) {
  require k >= 0, unit > 0

  spec bracket = bracket_of(k, unit)
  claim bracket.high * bracket.high - bracket.low * bracket.low <= (2 * k + 1) * unit
}

// A bracket shows the number's sign if its unit is a multiple of this.
pub spec fn Number.precision(self) -> Int {
  opaque

  claim result > 0

  max(@scale.abs(), 1) * (@scale * @scale * (2 * @radicand + 1) + 1)
}

pub proof fn precise_enough(x: Number, factor: Int) {
  require factor > 0
  claim x.has_sign_across(bracket_of(x.radicand, x.precision() * factor), x.sign())

  spec unit = x.precision() * factor
  spec least = x.scale * x.scale * (2 * x.radicand + 1) + 1
  if x.sign() != 0 {
    fine_bracket_shows_sign(x, unit)
  } else if x.scale != 0 {
    bracket_closes_on_fraction(x, least * factor)
  }
}

proof fn fine_bracket_shows_sign(x: Number, unit: Int) {
  require x.sign() != 0, unit > x.scale * x.scale * (2 * x.radicand + 1)
  claim unit > 0 and x.has_sign_across(bracket_of(x.radicand, unit), x.sign())

  spec bracket = bracket_of(x.radicand, unit)
  spec weight = x.scale * x.scale.abs()
  spec signed = x.whole * x.whole.abs() + weight * x.radicand
  spec square = x.radicand * unit * unit
  bracket_is_tight(x.radicand, unit)
  squares_keep_sign(x.whole, unit, x.scale, bracket.low)
  squares_keep_sign(x.whole, unit, x.scale, bracket.high)
  small_error_keeps_sign(
    signed,
    weight,
    unit,
    bracket.low * bracket.low - square,
    2 * x.radicand + 1,
  )
  small_error_keeps_sign(
    signed,
    weight,
    unit,
    bracket.high * bracket.high - square,
    2 * x.radicand + 1,
  )
}

// If the number is 0, its root is the fraction -whole/scale.
proof fn bracket_closes_on_fraction(x: Number, factor: Int) {
  require x.sign() == 0, x.scale != 0, factor > 0
  claim x.has_sign_across(bracket_of(x.radicand, x.scale.abs() * factor), 0)

  bracket_of_square(x.radicand, x.scale.abs() * factor, x.whole.abs() * factor)
}

proof fn bracket_of_square(k: Int, unit: Int, root: Int) {
  require k >= 0, unit > 0, root >= 0, root * root == k * unit * unit
  claim bracket_of(k, unit).low == root and bracket_of(k, unit).high == root
}

pub proof fn equals_multiply(a: Int, b: Int, factor: Int) {
  require a == b
  claim a * factor == b * factor
}

proof fn small_error_keeps_sign(x: Int, y: Int, unit: Int, error: Int, bound: Int) {
  require x != 0, bound > 0, unit > y.abs() * bound, error.abs() <= bound * unit
  claim (x * unit * unit + y * error).sign() == x.sign()
}

proof fn sign_of_sum(x: Number, y: Number) {
  require x.radicand == y.radicand
  claim if product_sign(x.sign(), y.sign()) >= 0 {
    sum(x, y).sign() == (x.sign() + y.sign()).sign()
  }

  if product_sign(x.sign(), y.sign()) < 0 { return }
  precise_enough(x, y.precision())
  precise_enough(y, x.precision())
  sign_is_bracketed(
    sum(x, y),
    bracket_of(x.radicand, x.precision() * y.precision()),
    (x.sign() + y.sign()).sign(),
  )
}

proof fn sign_of_multiple(x: Number, factor: Int) {
  claim multiple(x, factor).sign() == product_sign(x.sign(), factor)

  spec bracket = bracket_of(x.radicand, x.precision())
  precise_enough(x, 1)
  sign_multiplies(x.at(bracket.low, bracket.unit), factor)
  sign_multiplies(x.at(bracket.high, bracket.unit), factor)
  sign_is_bracketed(multiple(x, factor), bracket, product_sign(x.sign(), factor))
}

proof fn sign_of_product(x: Number, y: Number) {
  require x.radicand == y.radicand
  claim product(x, y).sign() == product_sign(x.sign(), y.sign())

  if product_sign(x.whole, x.scale) >= 0 {
    sign_of_simple_product(x, y)
    return
  }

  // The terms pull opposite ways, so the conjugate's don't, and the two multiply to an integer.
  spec conjugate = Number { ..x, scale: -x.scale }
  spec norm = x.whole * x.whole - x.scale * x.scale * x.radicand
  sign_of_simple_product(conjugate, product(x, y))
  sign_of_multiple(y, norm)
  prove product(conjugate, product(x, y)) == multiple(y, norm)
  prove conjugate.sign() == x.whole.sign()
}

proof fn sign_of_simple_product(x: Number, y: Number) {
  require x.radicand == y.radicand, product_sign(x.whole, x.scale) >= 0
  claim product(x, y).sign() == product_sign(x.sign(), y.sign())

  if x.radicand == 0 { return }

  spec times_root = Number { ..y, whole: y.scale * y.radicand, scale: y.whole }
  prove times_root.sign() == y.sign()
  prove x.sign() == (x.whole + x.scale).sign()
  sign_of_multiple(y, x.whole)
  sign_of_multiple(times_root, x.scale)
  sign_of_sum(multiple(y, x.whole), multiple(times_root, x.scale))
}

spec fn sum(x: Number, y: Number) -> Number {
  Number { ..x, whole: x.whole + y.whole, scale: x.scale + y.scale }
}

spec fn multiple(x: Number, factor: Int) -> Number {
  Number { ..x, whole: x.whole * factor, scale: x.scale * factor }
}

spec fn product(x: Number, y: Number) -> Number {
  Number {
    ..x,
    whole: x.whole * y.whole + x.scale * y.scale * x.radicand,
    scale: x.whole * y.scale + x.scale * y.whole,
  }
}

pub proof fn nested_sign_is_bracketed(x: Nested, bracket: Bracket, sign: Int) {
  require x.has_sign_across(bracket, sign)
  claim x.sign() == sign

  spec (low, high, unit) = (bracket.low, bracket.high, bracket.unit)
  spec square = x.radicand * unit * unit
  spec whole = x.whole.signed_square().scaled(unit * unit)
  spec scale = x.scale.signed_square()
  nested_squares_keep_sign(x, low, unit)
  nested_squares_keep_sign(x, high, unit)
  number_sign_between(whole, scale, low * low, square, high * high)
  nested_sign_scales(x, unit, square)
}

spec fn Nested.squares_at(self, square: Int, unit: Int) -> Number {
  @whole.signed_square().scaled(unit * unit).plus(@scale.signed_square().scaled(square))
}

proof fn nested_sign_scales(x: Nested, unit: Int, square: Int) {
  require unit > 0, square == x.radicand * unit * unit
  claim x.squares_at(square, unit).sign() == x.sign()

  prove unit * unit > 0
  prove x.squares_at(square, unit) == x.squares_at(x.radicand, 1).scaled(unit * unit)
}

proof fn number_sign_between(a: Number, b: Number, low: Int, middle: Int, high: Int) {
  require a.radicand == b.radicand, low <= middle <= high
  require a.plus(b.scaled(low)).sign() == a.plus(b.scaled(high)).sign()
  claim a.plus(b.scaled(middle)).sign() == a.plus(b.scaled(low)).sign()

  prove a.plus(b.scaled(middle)) == a.plus(b.scaled(low)).plus(b.scaled(middle - low))
  prove a.plus(b.scaled(middle)) == a.plus(b.scaled(high)).plus(b.scaled(middle - high))
}

proof fn nested_squares_keep_sign(x: Nested, root: Int, unit: Int) {
  require root >= 0, unit > 0
  claim x.squares_at(root * root, unit).sign() == x.at(root, unit).sign()

  signed_square_scales(x.whole, unit)
  signed_squares_of_numbers(x.whole.scaled(unit), x.scale.scaled(root))
}

proof fn signed_square_scales(x: Number, factor: Int) {
  require factor >= 0
  claim x.scaled(factor).signed_square() == x.signed_square().scaled(factor * factor)
}

pub proof fn signed_squares_of_numbers(x: Number, y: Number) {
  require x.radicand == y.radicand
  claim x.signed_square().plus(y.signed_square()).sign() == x.plus(y).sign()

  if product_sign(x.sign(), y.sign()) < 0 {
    spec sizes = x.scaled(x.sign()).plus(y.scaled(y.sign()))
    prove y.sign() == -x.sign()
    prove x.signed_square().plus(y.signed_square()) == x.plus(y).times(sizes)
  }
}

// No multiple of `other` up to a unit's worth changes the sign of this many units of the number.
spec fn Number.outweighs_after(self, other: Number) -> Int {
  require @radicand == other.radicand
  claim result > 0

  bracket = bracket_of(@radicand, @precision())
  other.at(bracket.low, bracket.unit).abs() + other.at(bracket.high, bracket.unit).abs() + 1
}

proof fn error_is_outweighed(x: Number, y: Number, unit: Int, error: Int, bound: Int) {
  require x.radicand == y.radicand, x.sign() != 0
  require bound > 0, unit >= x.outweighs_after(y) * bound, error.abs() <= bound * unit
  claim x.scaled(unit * unit).plus(y.scaled(error)).sign() == x.sign()

  spec bracket = bracket_of(x.radicand, x.precision())
  precise_enough(x, 1)
  small_error_keeps_sign(
    x.at(bracket.low, bracket.unit),
    y.at(bracket.low, bracket.unit),
    unit,
    error,
    bound,
  )
  small_error_keeps_sign(
    x.at(bracket.high, bracket.unit),
    y.at(bracket.high, bracket.unit),
    unit,
    error,
    bound,
  )
  sign_is_bracketed(x.scaled(unit * unit).plus(y.scaled(error)), bracket, x.sign())
}

pub spec fn Nested.precision(self) -> Int {
  opaque

  claim result > 0

  @squares_at(@radicand, 1).outweighs_after(@scale.signed_square()) * (2 * @radicand + 1)
}

pub proof fn nested_precise_enough(x: Nested, factor: Int) {
  require factor > 0, x.sign() != 0
  claim x.has_sign_across(bracket_of(x.radicand, x.precision() * factor), x.sign())

  spec unit = x.precision() * factor
  bracket_is_tight(x.radicand, unit)
  near_root_shows_sign(x, bracket_of(x.radicand, unit).low, unit)
  near_root_shows_sign(x, bracket_of(x.radicand, unit).high, unit)
}

proof fn near_root_shows_sign(x: Nested, root: Int, unit: Int) {
  spec error = root * root - x.radicand * unit * unit

  require x.sign() != 0, root >= 0, unit >= x.precision()
  require error.abs() <= (2 * x.radicand + 1) * unit

  claim x.at(root, unit).sign() == x.sign()

  spec (exact, scale) = (x.squares_at(x.radicand, 1), x.scale.signed_square())
  nested_sign_scales(x, 1, x.radicand)
  nested_squares_keep_sign(x, root, unit)
  error_is_outweighed(exact, scale, unit, error, 2 * x.radicand + 1)
  prove x.squares_at(root * root, unit) == exact.scaled(unit * unit).plus(scale.scaled(error))
}

pub proof fn larger_term_wins(x: Nested) {
  spec (whole_sign, scale_sign) = (x.whole.sign(), product_sign(x.scale.sign(), x.radicand))
  spec squares = x.whole.times(x.whole).plus(x.scale.times(x.scale).scaled(-x.radicand))
  claim x.sign()
    == if product_sign(whole_sign, scale_sign) >= 0 {
      (whole_sign + scale_sign).sign()
    } else {
      product_sign(whole_sign, squares.sign())
    }

  if product_sign(whole_sign, scale_sign) < 0 {
    prove x.scale.sign() == -whole_sign
    prove x.squares_at(x.radicand, 1) == squares.scaled(whole_sign)
  }
}

pub proof fn products_keep_order(a: Int, b: Int, c: Int, d: Int) {
  require 0 <= a <= b, 0 <= c <= d
  claim a * c <= b * d
}

pub proof fn sign_with_factor(whole: Int, scale: Int, gap: Int, chord: Int) {
  require gap > 0, chord >= 0

  spec number = Number { whole: whole * gap, scale, radicand: gap * chord }
  spec squares = whole * whole.abs() * gap + scale * scale.abs() * chord
  claim number.sign() == squares.sign()
}

// The number times the factor, which goes under its root.
pub spec fn Number.stretched(self, factor: Int) -> Number {
  require factor > 0

  Number { ..self, whole: @whole * factor, radicand: @radicand * factor * factor }
}

proof fn stretch_keeps_sign(x: Number, factor: Int) {
  require factor > 0
  claim x.stretched(factor).sign() == x.sign()

  spec squares = x.whole * x.whole.abs() + x.scale * x.scale.abs() * x.radicand
  sign_multiplies(x.whole, factor)
  sign_multiplies(squares, factor * factor)
}

proof fn signed_square_stretches(x: Number, factor: Int) {
  require factor > 0
  claim x.stretched(factor).signed_square() == x.signed_square().stretched(factor).scaled(factor)

  stretch_keeps_sign(x, factor)
}

pub proof fn difference_scales(a: Number, b: Number, factor: Int) {
  require factor > 0
  claim a.stretched(factor).minus(b.stretched(factor)).sign() == a.minus(b).sign()

  spec (x, y) = (a.minus(b), a.stretched(factor).minus(b.stretched(factor)))
  prove y.whole == x.whole.stretched(factor)
  signed_square_stretches(x.whole, factor)
  spec unit = -b.scale * b.scale.abs()
  prove x.scale.signed_square() == Number { ..x.whole, whole: unit, scale: 0 }
  prove y.scale.signed_square() == Number { ..y.whole, whole: unit, scale: 0 }
  spec (square, stretched) = (x.whole.signed_square(), y.whole.signed_square())
  prove x.sign() == square.plus_whole(unit * x.radicand).sign()
  prove y.sign() == stretched.plus_whole(unit * y.radicand).sign()
  prove unit * y.radicand == unit * x.radicand * factor * factor
  stretched_sum_keeps_sign(square, unit * x.radicand, factor)
}

proof fn stretched_sum_keeps_sign(x: Number, n: Int, factor: Int) {
  spec sum = x.stretched(factor).scaled(factor).plus_whole(n * factor * factor)

  require factor > 0

  claim sum.sign() == x.plus_whole(n).sign()

  prove sum == x.plus_whole(n).stretched(factor).scaled(factor)
  stretch_keeps_sign(x.plus_whole(n), factor)
}
