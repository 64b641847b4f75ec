// The years that a period is compared with, written FIRST-LAST, and a region's normal over them.
import time { Year }
import ./averages { Series }
import ./periods { PartOfYear, Period }

// Both years are included.
pub data Baseline { first: Year, last: Year } where first <= last

pub Baseline is Shown {
  fn text(self) -> Text { "{@first.zero_pad(4)}-{@last.zero_pad(4)}" }
}

pub Baseline is FromText {
  misfit = "must be FIRST-LAST, two four-digit years with FIRST <= LAST"

  fn read(text: Str) -> Baseline? {
    (first_text, some(last_text)) = text.cut('-') else return none
    (first, last) = (try read_year(first_text), try read_year(last_text))
    if first > last { return none }
    Baseline { first, last }
  }
}

fn read_year(text: Str) -> Year? {
  if text.size != 4 { return none }
  Year.of(try text.parse_digits(10))
}

// Returns that part of each of the baseline's years.
pub fn Baseline.periods(self, part: PartOfYear) -> List<Period> {
  require periods.exists(@first, part)

  claim result.size == @last - @first + 1
  claim every at, period in result { period.year == @first + at and period.part == part }

  List.filled_by(@last - @first + 1, at => Period { year: @first + at, part })
}

// `years` is how many of the baseline's years had a mean.
pub data Normal { mean: F64?, years: Size }

// The means of those of the periods that have one.
spec fn means_of(series: Series, compared: [Period]) -> [F64] {
  compared.filter_map(period => averages.over_period(series, period).mean)
}

spec fn total_of(means: [F64]) -> F64 {
  last = means.last() else return 0.0
  total_of(means[..means.size - 1]) + last
}

pub fn Baseline.normal(self, series: Series, part: PartOfYear) -> Normal {
  // A year with no mean is in neither the total nor the count.
  claim result.years == means_of(series, @periods(part)).size
  claim if result.mean is some(mean) {
    identical(mean, total_of(means_of(series, @periods(part))) / F64(result.years))
  }

  claim (result.mean is none) == (5 * result.years < 4 * (@last - @first + 1))

  compared = @periods(part)
  var total = 0.0, years = 0
  for at, period in compared {
    invariant identical(total, total_of(means_of(series, compared[..at])))

    mean = averages.over_period(series, period).mean else continue
    total += mean
    years += 1
  }

  has_enough = 5 * years >= 4 * compared.size
  Normal { mean: if has_enough { total / F64(years) } else { none }, years }
}
