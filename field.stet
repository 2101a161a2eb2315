// Arithmetic modulo a prime, in which all of a sketch's sums are kept.
//
// No stream can overflow such a sum. Unlike sums that wrap at 2^64, they can also be divided by any
// count, and an edge that's added a power of two times loses none of its fingerprint.

pub const prime = (1 << 61) - 1

pub type Residue = Int where 0 <= it < prime

pub fn add(a: Residue, b: Residue) -> Residue {
  claim result == (a + b) % prime

  // An `if` here would be mispredicted half the time, in the loop that all updates go through.
  // If the sum is below the prime, subtracting wraps around to a larger number.
  sum = u64(a + b)
  Int(min(sum, sum -% u64(prime)))
}

pub fn negate(a: Residue) -> Residue {
  claim result == (-a).floor_mod(prime)

  if a == 0 { 0 } else { prime - a }
}

pub fn multiply(a: Residue, b: Residue) -> Residue {
  claim result == a * b % prime

  Int(i128(a) * i128(b) % prime)
}

// Returns the number that gives 1 when it's multiplied by `a`. This is Euclid's algorithm, which
// takes only a few steps on the small counts, of either sign, that sketches mostly hold.
pub fn inverse(a: Residue) -> Residue {
  require a != 0
  claim a * result % prime == 1

  var larger = prime, smaller: Int = a, larger_factor = 0, smaller_factor = 1
  spec var larger_primes = 1
  spec var smaller_primes = 0
  while smaller > 0 {
    decreases smaller

    // Modulo the prime, each remainder is `a` times its factor.
    invariant larger == larger_factor * a + larger_primes * prime
      and smaller == smaller_factor * a + smaller_primes * prime

    // The factors have opposite signs, so this keeps both within the prime.
    invariant larger > smaller
    invariant if smaller_factor > 0 {
      larger_factor <= 0 and larger * smaller_factor - smaller * larger_factor == prime
    } else {
      larger_factor > 0 and smaller * larger_factor - larger * smaller_factor == prime
    }

    quotient = larger / smaller
    (larger, smaller) = (smaller, larger % smaller)
    (larger_factor, smaller_factor) = (smaller_factor, larger_factor - quotient * smaller_factor)
    spec next_primes = larger_primes - quotient * smaller_primes
    spec larger_primes = smaller_primes
    spec smaller_primes = next_primes
  }

  // That 2^61 - 1 is prime is well known, but isn't proved here.
  if larger != 1 {
    panic("a prime has no factor in common with a smaller number")
  }

  larger_factor.floor_mod(prime)
}

// Returns the number nearest to zero that `a` stands for.
pub fn signed(a: Residue) -> Int {
  if a > prime / 2 { a - prime } else { a }
}
