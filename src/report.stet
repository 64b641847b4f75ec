// The table of results, as CSV.
import csv
import ./averages { Average }
import ./periods { Period, Unit }

pub data Row { region: Text, period: Period, average: Average }

// The cells are 32-bit floats, so a mean is given to the same precision. A fixed number of places
// would turn rainfall in meters into zeros.
fn mean_text(mean: F64?) -> Text {
  claim if mean is none { result == "" }

  if mean is some(value) { "{F32(value)}" } else { "" }
}

pub fn to_csv(unit: Unit, rows: [Row]) -> Text {
  var writer = csv.Writer.for_programs(',', line_ending: :lf)
  writer.write_row(["region", unit.name, "mean", "cells"])
  for row in rows {
    writer.write_row([
      row.region,
      "{row.period}",
      mean_text(row.average.mean),
      "{row.average.cells}",
    ])
  }

  writer.take_text()
}
