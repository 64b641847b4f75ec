// The mean of a set of cells, each weighted by the cosine of its latitude.
import ./angles { Latitude }

// The cosine is zero at a pole, so a region with data nowhere else would have a mean of 0/0. This
// weight gives it those cells' plain mean. Beside any other latitude's, it leaves even the largest
// cells less than the smallest F32, while times that smallest one it still fits an F64.
const pole_weight = 1e-200

pub type Weight = F64 where it > 0.0

pub fn weight_at(latitude: Latitude) -> Weight {
  // Every latitude has a weight, and so by its type none is negative.
  claim never panics

  // This is the cosine of the latitude, in a form that stays accurate near the poles.
  from_pole = 90_000_000 - latitude.units.abs()
  cosine = (F64(from_pole) / 1e6).to_radians().sin()
  if cosine > pole_weight { cosine } else { pole_weight }
}

// A fill value beyond this is meant as the highest or lowest float, but is often printed too short.
const extreme: F32 = 3e38

// NaN and the infinities aren't measurements either, and one of them would spoil a whole mean. The
// bounds keep them out too, so that a cell takes only three comparisons.
fn is_missing(value: F32, fill_value: F32) -> Bool {
  lowest = if fill_value < -extreme { -extreme } else { -F32.max_value() }
  highest = if fill_value > extreme { extreme } else { F32.max_value() }
  value == fill_value or not lowest <= value <= highest
}

// What one cell adds to a mean.
pub spec data Term { value: F32, weight: F64 }

// True if the cell is a measurement, by the rule that README.md gives.
spec fn is_data(value: F32, fill_value: F32) -> Bool {
  value.is_finite()
    and if fill_value < -3e38 {
      value >= -3e38
    } else if fill_value > 3e38 {
      value <= 3e38
    } else {
      value != fill_value
    }
}

// A cell's term, or none if it's missing.
pub spec fn terms_of(value: F32, fill_value: F32, weight: F64) -> [Term] {
  if is_data(value, fill_value) { [Term { value, weight }] } else { [] }
}

// The two sides of the mean's fraction.
spec fn totals_of(terms: [Term]) -> (F64, F64) {
  last = terms.last() else return (0.0, 0.0)
  (weighted, total_weight) = totals_of(terms[..terms.size - 1])
  (weighted + last.weight * F64(last.value), total_weight + last.weight)
}

// `terms` lets a claim say which cells have been added.
pub type Sum {
  weighted: F64 = 0.0,
  total_weight: F64 = 0.0,
  pub readonly cells: Size = 0,
  pub readonly terms: ProofOnly<List<Term>> = proof_only([]),
}
  claim @cells == @terms.size and identical((@weighted, @total_weight), totals_of(@terms))
  // The mean never divides by zero.
  claim if @cells == 0 { @total_weight == 0.0 } else { @total_weight > 0.0 }

pub fn Sum.new() -> Sum {
  claim result.cells == 0 and result.weighted == 0.0

  Sum {}
}

pub fn Sum.add(edit self, value: F32, fill_value: F32, weight: Weight) {
  claim identical(@terms, old @terms + terms_of(value, fill_value, weight))

  // A missing cell changes nothing.
  claim if not is_data(value, fill_value) { identical(self, old self) }

  // The fill value itself is always missing.
  claim if value == fill_value { identical(self, old self) }

  // Any other is counted once, with the same weight above and below the line.
  claim if is_data(value, fill_value) {
    @cells == old @cells + 1
      and identical(@weighted, old @weighted + weight * F64(value))
      and identical(@total_weight, old @total_weight + weight)
  }

  if is_missing(value, fill_value) { return }
  @weighted += weight * F64(value)
  @total_weight += weight
  @cells += 1
  @terms = proof_only(@terms + [Term { value, weight }])
}

pub fn Sum.mean(self) -> F64? {
  claim (result is none) == (@cells == 0)
  claim if result is some(mean) { identical(mean, @weighted / @total_weight) }

  if @cells == 0 { none } else { @weighted / @total_weight }
}
