// Finds the minimal polynomial of a number's power, or of a value or a ratio at it, given the
// number's own. The resultant for each is a power of that polynomial, so it needn't be factored.

import ./integral { Integral }
import ./polynomial { Polynomial }
import ./reduced { Reduced }
import ./resultant
import ./square_free { square_free }

pub fn of_power<I: Integral>(own: Polynomial<I>, exponent: u64) -> Polynomial<I> {
  claim result.degree() <= own.degree()

  from_lowest_degree(own, exponent, (deflated, stride) => {
    resultant.of_power(deflated, exponent / u64(stride))
  })
}

pub fn of_value<I: Integral>(own: Polynomial<I>, value: Reduced<I>) -> Polynomial<I> {
  claim result.degree() <= own.degree()

  from_lowest_degree(own, u64(value.written.stride()), (deflated, stride) => {
    resultant.of_value(deflated, value.deflated(stride))
  })
}

// `lower` mustn't be 0 at the number.
pub fn of_ratio<I: Integral>(
  own: Polynomial<I>,
  upper: Reduced<I>,
  lower: Reduced<I>,
) -> Polynomial<I> {
  claim result.degree() <= own.degree()

  shared_stride = upper.written.stride().gcd(lower.written.stride())
  from_lowest_degree(own, u64(shared_stride), (deflated, stride) => {
    resultant.of_ratio(deflated, upper.deflated(stride), lower.deflated(stride))
  })
}

// The result is a formula in x^formula_stride. If it and the number's own polynomial both depend
// only on x^stride, the work can start from that number, whose degree is lower. Starting from x
// would build the same resultant to the power `stride`, only to have the repeats removed.
//
// `eliminate` is given the minimal polynomial of x^stride, and the stride.
fn from_lowest_degree<I: Integral>(
  own: Polynomial<I>,
  formula_stride: u64,
  eliminate: fn(Polynomial<I>, Int) -> Polynomial<I>,
) -> Polynomial<I> {
  stride = Int(formula_stride.gcd(u64(own.stride())))
  square_free(eliminate(own.deflated(stride), stride))
}
