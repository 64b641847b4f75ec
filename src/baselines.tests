import time { YearMonth }
import ./means { Sum }

test "a baseline is two four-digit years in order" {
  expect Baseline.read("1991-2020") == Baseline { first: 1991, last: 2020 }
  expect Baseline.read("2020-2020") == Baseline { first: 2020, last: 2020 }
  expect Baseline.read("0000-9999") == Baseline { first: 0, last: 9999 }
}

test "any other form is refused" {
  text = each(
    "",
    "1991",
    "1991-",
    "-2020",
    "2020-1991",
    "991-2020",
    "1991-20",
    "01991-2020",
    "1991-12020",
    "+991-2020",
    "1991-+202",
    "0000--000",
    "1991-2020-2021",
    "1991–2020",
    "1991 2020",
    " 991-2020",
    "1991-2020 ",
    "1_91-2020",
    "1991:2020",
  )
  expect Baseline.read(text) is none
}

const fill: F32 = -9999.0

// `cells` has one for each February from 1991.
fn february_normal(cells: [F32]) -> Normal {
  var series = Series()
  for at, value in cells {
    var sum = Sum.new()
    sum.add(value, fill, means.weight_at(0))
    series[YearMonth { year: 1991 + at, month: 2 }] = sum
  }

  Baseline { first: 1991, last: 1990 + cells.size }.normal(series, :month(2))
}

test "a normal is the plain average of the years that have a mean" {
  expect february_normal([7.0]) == Normal { mean: 7.0, years: 1 }
  expect february_normal([10.0, 11.0, fill, 12.0, 15.0]) == Normal { mean: 12.0, years: 4 }

  // A zero is a mean, and a leap year counts for no more than another.
  expect february_normal([0.0, 4.0]) == Normal { mean: 2.0, years: 2 }
}

test "four fifths of the years are enough, and fewer aren't" {
  (years, needed) = each((1, 1), (4, 4), (5, 4), (6, 5), (9, 8), (30, 24), (31, 25))
  present = each(needed - 1, needed)
  expect february_normal(List.filled_by(years, at => if at < present { 3.0 } else { fill }))
    == Normal { mean: if present == needed { 3.0 } else { none }, years: present }
}
