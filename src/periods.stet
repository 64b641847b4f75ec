// The months, seasons and years that a table's rows are for.
import time { Month, Year, YearMonth }

pub type Unit = month | season | year

pub table Season | label: Str | last_month: Month {
  winter         | "DJF"      | 2
  spring         | "MAM"      | 5
  summer         | "JJA"      | 8
  autumn         | "SON"      | 11
}

// What's the same about a period from one year to the next.
pub type PartOfYear = month(Month) | season(Season) | year

// A winter belongs to the year of its January.
pub data Period { year: Year, part: PartOfYear } where exists(year, part)

// The winter of the year 0 would begin before the calendar does.
pub fn exists(year: Year, part: PartOfYear) -> Bool { year > 0 or part != :season(:winter) }

pub Period is Shown {
  fn text(self) -> Text {
    match @part {
      :month(month) => "{YearMonth { year: @year, month }}"
      :season(season) => "{@year.zero_pad(4)}-{season.label}"
      :year => @year.zero_pad(4)
    }
  }
}

// True if `month` is in this part of that year.
pub spec fn PartOfYear.has(self, year: Int, month: YearMonth) -> Bool {
  match self {
    :month(only) => month.year == year and month.month == only
    :season(:winter) =>
      month.year == year - 1 and month.month == 12 or month.year == year and month.month <= 2
    :season(:spring) => month.year == year and 3 <= month.month <= 5
    :season(:summer) => month.year == year and 6 <= month.month <= 8
    :season(:autumn) => month.year == year and 9 <= month.month <= 11
    :year => month.year == year
  }
}

pub spec fn Period.has(self, month: YearMonth) -> Bool { @part.has(@year, month) }

fn Period.first(self) -> YearMonth {
  match @part {
    :month(month) => YearMonth { year: @year, month }
    :season(:winter) => YearMonth { year: @year - 1, month: 12 }
    :season(season) => YearMonth { year: @year, month: season.last_month - 2 }
    :year => YearMonth { year: @year, month: 1 }
  }
}

fn Period.last(self) -> YearMonth {
  match @part {
    :month(month) => YearMonth { year: @year, month }
    :season(season) => YearMonth { year: @year, month: season.last_month }
    :year => YearMonth { year: @year, month: 12 }
  }
}

// The months from one to another. Its claim says which they are, as `through` doesn't.
fn span(from: YearMonth, to: YearMonth) -> List<YearMonth> {
  claim every month: YearMonth { result.has(month) == (from <= month <= to) }
  claim every at, month in result { from.months_until(month) == at }

  months = from.through(to)
  prove every month: YearMonth {
    if from <= month <= to { months[from.months_until(month)] == month }
  }

  months
}

pub fn Period.months(self) -> List<YearMonth> {
  claim every month: YearMonth { result.has(month) == @has(month) }
  claim result.all_distinct(month => month)

  span(@first(), @last())
}

// Returns the period that begins with `first`, if one does.
fn starting(unit: Unit, first: YearMonth) -> Period? {
  claim every period: Period {
    (result == period) == (period.is_one(unit) and period.first() == first)
  }

  match unit {
    :month => Period { year: first.year, part: :month(first.month) }
    :season => {
      last = try first.plus_months(2)
      season = try Season.all.first_where(season => season.last_month == last.month)
      Period { year: last.year, part: :season(season) }
    }
    :year => if first.month == 1 { Period { year: first.year, part: :year } } else { none }
  }
}

spec fn Period.is_one(self, unit: Unit) -> Bool {
  match @part {
    :month(_) => unit == :month
    :season(_) => unit == :season
    :year => unit == :year
  }
}

// Returns the periods that lie wholly within these months, in order of time.
pub fn within(unit: Unit, from: YearMonth, to: YearMonth) -> List<Period> {
  claim every period: Period {
    result.has(period) == (period.is_one(unit) and from <= period.first() and period.last() <= to)
  }

  claim every period in result {
    every month: YearMonth {
      if period.has(month) { from <= month <= to }
    }
  }

  span(from, to).filter_map(month => starting(unit, month)).filter(period => period.last() <= to)
}

// Returns the months at either end that aren't in any of those periods.
pub fn left_over(unit: Unit, from: YearMonth, to: YearMonth) -> List<YearMonth> {
  covered = Set.of(within(unit, from, to).flat_map(period => period.months()))
  from.through(to).filter(month => not covered.has(month))
}
