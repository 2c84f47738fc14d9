// Factors a polynomial modulo a small prime, by the method of Cantor and Zassenhaus.

import random
import ../integral { Integral }
import ../modular { Modular, next_prime }
import ../polynomial { Polynomial }
import ../square_free { square_free_modulo }
import ../word { Word }

// The factors are monic, all different, and can't be factored further modulo the prime.
pub data Splitting<I: Integral> { prime: Int, factors: List<Polynomial<I>> }

// A prime that gives fewer factors saves work later, but each one that's tried takes time too.
const primes_to_try = 3

// Chooses a prime, and factors a polynomial that has no repeated root.
pub fn split<I: Integral>(polynomial: Polynomial<I>) -> Splitting<I> {
  var attempts = List<Attempt>(), prime = 2
  while attempts.size < primes_to_try and attempts.all(each => each.factor_count() > 1) {
    prime = next_prime(prime)
    if attempt(polynomial, prime) is some(usable) { attempts.push(usable) }
  }

  best = attempts.min_by(each => each.factor_count()) else panic("the loop makes an attempt")
  factors = best.groups.flat_map(group => separate(group, best.prime))
  Splitting {
    prime: best.prime,
    factors: factors.map(factor => Polynomial<I>.from_ints(factor.coefficients.map(c => c.value))),
  }
}

data Attempt { prime: Int, groups: List<Group> }

// The product of all the factors that have one degree.
data Group { product: Polynomial<Word>, factor_degree: Int }

fn Attempt.factor_count(self) -> Int {
  @groups.sum(group => group.product.degree() / group.factor_degree)
}

// Returns none if the prime lowers the polynomial's degree, or gives it a repeated factor.
fn attempt<I: Integral>(polynomial: Polynomial<I>, prime: Int) -> Attempt? {
  monic = try square_free_modulo(polynomial, prime)
  Attempt { prime, groups: group_by_degree(monic, prime) }
}

// The factors of x^(prime^d) - x are all the irreducible polynomials whose degrees divide d.
fn group_by_degree(monic: Polynomial<Word>, prime: Int) -> List<Group> {
  field = Modular { modulus: Word { value: prime } }
  x = Polynomial<Word>.from_ints([0, 1])
  var groups = List<Group>(), rest = copy monic, power = copy x, factor_degree = 1
  while 2 * factor_degree <= rest.degree() {
    power = field.pow(power, u64(prime), rest)
    product = field.gcd(rest, power.sub(x))
    if product.degree() > 0 {
      rest = field.div(rest, product)
      groups.push(Group { product, factor_degree })
    }

    factor_degree += 1
  }

  if rest.degree() > 0 {
    groups.push(Group { factor_degree: rest.degree(), product: rest })
  }

  groups
}

fn separate(group: Group, prime: Int) -> List<Polynomial<Word>> {
  field = Modular { modulus: Word { value: prime } }
  var rng = random.new(1), factors = List<Polynomial<Word>>()
  var waiting: List<Polynomial<Word>> = [group.product]
  while waiting.pop() is some(product) {
    if product.degree() == group.factor_degree {
      factors.push(product)
      continue
    }

    // Modulo each factor, the norm of a random polynomial is a constant. About half of those are
    // squares, and by Euler's criterion only they give 1 here.
    sample = Polynomial<Word>.from_ints(List.filled_by(product.degree(), _ => rng.below(prime)))
    var norm = copy sample
    for _ in 1..group.factor_degree {
      norm = field.rem(field.pow(norm, u64(prime), product).mul(sample), product)
    }

    criterion = field.pow(norm, u64(prime / 2), product)
    squares = field.gcd(product, criterion.sub(Polynomial.from_ints([1])))
    for piece in [field.div(product, squares), squares] {
      if piece.degree() > 0 { waiting.push(piece) }
    }
  }

  factors
}
