// The table of results, as CSV.
import csv
import time { YearMonth }
import ./means { Sum }

pub data Row { region: Text, month: YearMonth, sum: Sum }

// The cells are 32-bit floats, so a mean is given to the same precision. A fixed number of places
// would turn rainfall in meters into zeros.
fn mean_text(sum: Sum) -> Text {
  claim if sum.cells == 0 { result == "" }

  if sum.mean() is some(mean) { "{F32(mean)}" } else { "" }
}

pub fn to_csv(rows: [Row]) -> Text {
  var writer = csv.Writer.for_programs(',', line_ending: :lf)
  writer.write_row(["region", "month", "mean", "cells"])
  for row in rows {
    writer.write_row([row.region, "{row.month}", mean_text(row.sum), "{row.sum.cells}"])
  }

  writer.take_text()
}
