// Combines a region's monthly means into those of seasons and years.
import time { YearMonth }
import ./means { Sum }
import ./periods { Period }

// One region's sum for each month that was fetched.
pub type Series = Map<YearMonth, Sum>

pub data Average { mean: F64?, cells: Size }

spec fn cells_in(series: Series, month: YearMonth) -> Int { series.get(month)?.cells else 0 }

spec fn mean_in(series: Series, month: YearMonth) -> F64? { (try series.get(month)).mean() }

// The two sides of a period's fraction, or none if any of these months has no mean.
spec fn totals_of(series: Series, months: [YearMonth]) -> (F64, F64)? {
  last = months.last() else return (0.0, 0.0)
  (weighted, total_days) = try totals_of(series, months[..months.size - 1])
  days = F64(time.days_in_month(last.year, last.month))
  (weighted + days * (try mean_in(series, last)), total_days + days)
}

// Each month counts for as many days as it has.
pub fn over_period(series: Series, period: Period) -> Average {
  // There's a mean if and only if every month has one.
  claim (result.mean is not none) == every month in period.months() { cells_in(series, month) > 0 }

  claim every month in period.months() { result.cells <= cells_in(series, month) }
  claim any month in period.months() { result.cells == cells_in(series, month) }

  claim if result.mean is some(mean) {
    if period.months() is [month] {
      identical(result.mean, mean_in(series, month))
    } else {
      totals_of(series, period.months()) is some((weighted, total_days))
        and identical(mean, weighted / total_days)
    }
  }

  months = period.months()
  var weighted = 0.0, total_days = 0.0, cells = Size.largest()
  for at, month in months {
    invariant at == 0 and cells == Size.largest()
      or any done in months[..at] { cells == cells_in(series, done) }
    invariant identical(totals_of(series, months[..at]), (weighted, total_days))

    sum = series.get(month) else panic("every month of the period was fetched")
    mean = sum.mean() else return Average { mean: none, cells: 0 }

    // Multiplying by its days and dividing again could change the last bit.
    if months.size == 1 { return Average { mean, cells: sum.cells } }

    days = F64(time.days_in_month(month.year, month.month))
    weighted += days * mean
    total_days += days
    cells = min(cells, sum.cells)
  }

  Average { mean: weighted / total_days, cells }
}
