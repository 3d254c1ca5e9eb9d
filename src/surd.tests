fn whole(n: Int) -> Integer { Integer.from_int(n) }
fn surd(a: Int, b: Int) -> Surd { Surd { whole: whole(a), scale: whole(b) } }

test "sums that are too near 0 for a float get their true signs" {
  // The powers of 1 - √2 shrink toward 0, and alternate in sign.
  var power = surd(1, -1)
  for n in 1..=200 {
    expect power.sign(whole(2)) == if n % 2 == 0 { 1 } else { -1 }
    power = Surd {
      whole: power.whole.sub(power.scale.mul_int(2)),
      scale: power.scale.sub(power.whole),
    }
  }
}

test "roots that cancel give exactly 0" {
  expect surd(-21, 3).sign(whole(49)) == 0

  // 3·√2 - √18, and 4 - √2·√8
  expect sign_with_two_roots(surd(0, 3), surd(-1, 0), whole(2), whole(18)) == 0
  expect sign_with_two_roots(surd(4, 0), surd(0, -1), whole(2), whole(8)) == 0
}

test "every small sum with two roots has the sign that floats give" {
  for k in 0..=5 {
    for m in 0..=8 {
      for digits in 0..625 {
        (a, b, c, d) = (digits % 5 - 2, digits / 5 % 5 - 2, digits / 25 % 5 - 2, digits / 125 - 2)
        sum = F64(a) + F64(b) * F64(k).sqrt() + (F64(c) + F64(d) * F64(k).sqrt()) * F64(m).sqrt()
        expected = if sum.abs() < 1e-9 { 0 } else if sum > 0.0 { 1 } else { -1 }
        expect sign_with_two_roots(surd(a, b), surd(c, d), whole(k), whole(m)) == expected
      }
    }
  }
}
