expect add(2, 3) == 5
expect add(prime - 1, 1) == 0
expect add(prime - 1, prime - 1) == prime - 2

expect signed(prime - 1) == -1
expect signed(prime / 2) == prime / 2
expect signed(prime / 2 + 1) == -(prime / 2)

test "a number and its negation cancel" (a: Residue) {
  expect add(a, negate(a)) == 0
  expect signed(negate(a)) == -signed(a)
}

test "a number times its inverse is one" (a: Residue) {
  if a != 0 { expect multiply(a, inverse(a)) == 1 }
}

test "powers of two and their negations have inverses" {
  a = 1 << each(0..61)
  expect multiply(a, inverse(a)) == 1
  expect multiply(negate(a), inverse(negate(a))) == 1
}
