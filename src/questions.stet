// What a researcher asks, and which months it takes to answer.
import time { YearMonth }
import ./baselines { Baseline }
import ./periods { PartOfYear, Period }
import ./regions { Region }

pub data Question {
  variable: Text,
  periods: List<Period>,
  baseline: Baseline?,
  regions: List<Region>,
}

// The parts of the year that the rows are for. Rows for the same part share a normal.
pub fn Question.parts(self) -> List<PartOfYear> {
  Set.of(@periods.map(period => period.part)).keys()
}

// True if the baseline has the winter of 0000, whose December no index can name.
pub fn Question.starts_too_early(self) -> Bool {
  @baseline is some(baseline)
    and @periods.any(period => not periods.exists(baseline.first, period.part))
}

// True if some row rests on this month, for its mean or its baseline.
pub spec fn Question.needs(self, month: YearMonth) -> Bool {
  any period in @periods {
    period.has(month)
      or @baseline is some(baseline)
        and any year in baseline.first..=baseline.last { period.part.has(year, month) }
  }
}

// Returns the months to fetch, each once and in order of time.
pub fn Question.months(self) -> List<YearMonth> {
  require not @starts_too_early()

  claim every month: YearMonth { result.has(month) == @needs(month) }

  var needed = @periods
  if @baseline is some(baseline) {
    needed.append(@parts().flat_map(part => baseline.periods(part)))
  }

  Set.of(needed.flat_map(period => period.months())).keys().sorted()
}
