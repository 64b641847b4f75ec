fn month(text: Str) -> YearMonth { YearMonth.read(text) else panic("that's no month") }

// Gives the whole periods, and then the months that are left over.
fn divide(unit: Unit, from: Str, to: Str) -> (Text, Text) {
  (
    within(unit, month(from), month(to)).map(period => "{period}").join(" "),
    left_over(unit, month(from), month(to)).map(month => "{month}").join(" "),
  )
}

test divide {
  :month, "2019-12", "2020-01"  => ("2019-12 2020-01", "")
  :season, "2020-12", "2021-02" => ("2021-DJF", "")
  :season, "2020-01", "2020-12" => ("2020-MAM 2020-JJA 2020-SON", "2020-01 2020-02 2020-12")
  :season, "2020-09", "2021-04" => ("2020-SON 2021-DJF", "2021-03 2021-04")
  :season, "2020-01", "2020-04" => ("", "2020-01 2020-02 2020-03 2020-04")
  :season, "0000-01", "0000-05" => ("0000-MAM", "0000-01 0000-02")
  :season, "9999-09", "9999-12" => ("9999-SON", "9999-12")
  :year, "2019-11", "2022-01"   => ("2020 2021", "2019-11 2019-12 2022-01")
  :year, "0000-01", "0000-12"   => ("0000", "")
  :year, "9999-01", "9999-12"   => ("9999", "")
}

test "a winter begins in the December before its year" {
  expect Period { year: 2021, part: :season(:winter) }.months()
    == [month("2020-12"), month("2021-01"), month("2021-02")]
}

test "each month is in one whole period or is left over at an end" {
  (unit, size) = each((Unit.month, 1), (Unit.season, 3), (Unit.year, 12))
  months = month("2019-01").through(month("2021-12"))
  for first in 0..12 {
    for last in first..months.size {
      (from, to) = (months[first], months[last])
      (whole, rest) = (within(unit, from, to), left_over(unit, from, to))
      expect whole.all(period => period.months().size == size)

      covered = whole.flat_map(period => period.months())
      early = rest.count(month => covered.all(later => month < later))
      expect rest[..early] + covered + rest[early..] == from.through(to)
      if not whole.is_empty() { expect early < size and rest.size - early < size }
    }
  }
}
