// What a researcher asks, and which months it takes to answer.
import time { YearMonth }
import ./baselines { Baseline }
import ./periods { PartOfYear, Period }
import ./regions { Region }

pub data Question {
  variable: Text,
  periods: List<Period>,
  baseline: Baseline?,
  regions: List<Region>,
}

// The parts of the year that the rows are for. Rows for the same part share a normal.
pub fn Question.parts(self) -> List<PartOfYear> {
  Set.of(@periods.map(period => period.part)).keys()
}

// True if the baseline has the winter of 0000, whose December no index can name.
pub fn Question.starts_too_early(self) -> Bool {
  @baseline is some(baseline)
    and @periods.any(period => not periods.exists(baseline.first, period.part))
}

// True if some row rests on this month, for its mean or its baseline.
pub spec fn Question.needs(self, month: YearMonth) -> Bool {
  any period in @periods {
    period.has(month)
      or @baseline is some(baseline)
        and any year in baseline.first..=baseline.last { period.part.has(year, month) }
  }
}

// The periods that the rows are compared with.
fn Question.compared(self) -> List<Period> {
  require not @starts_too_early()

  claim every other in result {
    @baseline is some(baseline)
      and baseline.first <= other.year <= baseline.last
      and any period in @periods { period.part == other.part }
  }

  claim if @baseline is some(baseline) {
    every period in @periods {
      every other in baseline.periods(period.part) { result.has(other) }
    }
  }

  baseline = @baseline else return []
  @parts().flat_map(part => baseline.periods(part))
}

fn months_in(all: [Period]) -> List<YearMonth> {
  claim every month: YearMonth {
    result.has(month) == any period in all { period.has(month) }
  }

  claim result.all_distinct(month => month) and result.is_sorted()

  var months = Set<YearMonth>()
  for at, period in all {
    invariant every month: YearMonth {
      months.has(month) == any done in all[..at] { done.has(month) }
    }

    months.extend(period.months())
  }

  months.keys().sorted()
}

// Returns the months to fetch, each once and in order of time.
pub fn Question.months(self) -> List<YearMonth> {
  require not @starts_too_early()

  claim every month: YearMonth { result.has(month) == @needs(month) }
  claim result.all_distinct(month => month) and result.is_sorted()

  compared = @compared()
  prove if @baseline is some(baseline) {
    every period in @periods {
      every year in baseline.first..=baseline.last {
        baseline.periods(period.part)[year - baseline.first] == Period { year, part: period.part }
          and compared.has(Period { year, part: period.part })
      }
    }
  }

  months_in(@periods + compared)
}
