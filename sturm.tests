// A plain way to count roots, by Sturm's theorem, which the package itself doesn't use.

import big { Integer }

// Counts the different roots above low / denominator and up to high / denominator.
pub fn count_roots(
  coefficients: [Integer],
  low: Integer,
  high: Integer,
  denominator: Integer,
) -> Int {
  chain = sturm_chain(coefficients)
  changes(chain.map(p => sign_at(p, low, denominator)))
    - changes(chain.map(p => sign_at(p, high, denominator)))
}

pub fn count_all_roots(coefficients: [Integer]) -> Int {
  var bound = Integer.from_int(1)
  for coefficient in coefficients { bound = bound.add(coefficient.abs()) }
  count_roots(coefficients, bound.neg(), bound, Integer.from_int(1))
}

pub fn sign_at(p: [Integer], numerator: Integer, denominator: Integer) -> Int {
  var total = Integer.from_int(0)
  for i, coefficient in p {
    total = total.add(coefficient.mul(numerator.pow(i)).mul(denominator.pow(p.size - 1 - i)))
  }

  total.sign()
}

fn sturm_chain(p: [Integer]) -> List<List<Integer>> {
  var chain: List<List<Integer>> = [copy p]
  var next = List.filled_by(p.size - 1, i => p[i + 1].mul_int(i + 1))
  while not next.is_empty() {
    rest = remainder(chain[chain.size - 1], next)
    chain.push(next)
    next = rest.map(coefficient => coefficient.neg())
  }

  chain
}

// Returns a positive multiple of the remainder.
fn remainder(a: [Integer], b: [Integer]) -> List<Integer> {
  leading = b[b.size - 1]
  var rest = copy a
  while rest.size >= b.size {
    top = rest[rest.size - 1].mul_int(leading.sign())
    shift = rest.size - b.size
    for edit coefficient in rest { coefficient = coefficient.mul(leading.abs()) }
    for i, coefficient in b { rest[shift + i] = rest[shift + i].sub(top.mul(coefficient)) }
    while rest.last() is some(last) and last.is_zero() { _ = rest.pop() }
  }

  var common = big.Nat.zero()
  for coefficient in rest { common = common.gcd(coefficient.magnitude) }
  rest.map(c => c.div_rounded(common.to_integer(), :floor) else panic("the gcd isn't 0"))
}

fn changes(signs: [Int]) -> Int {
  var count = 0, previous = 0
  for sign in signs {
    if sign * previous < 0 { count += 1 }
    if sign != 0 { previous = sign }
  }

  count
}
