// What a researcher asks, and which months it takes to answer.
import time { YearMonth }
import ./periods { Period }
import ./regions { Region }

pub data Question { variable: Text, periods: List<Period>, regions: List<Region> }

// True if some row rests on this month.
pub spec fn Question.needs(self, month: YearMonth) -> Bool {
  any period in @periods { period.has(month) }
}

// Returns the months to fetch, each once and in order of time.
pub fn Question.months(self) -> List<YearMonth> {
  claim every month: YearMonth { result.has(month) == @needs(month) }

  Set.of(@periods.flat_map(period => period.months())).keys().sorted()
}
