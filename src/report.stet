// The table of results, as CSV.
import csv
import ./averages { Average }
import ./baselines { Normal }
import ./periods { Period, Unit }

// There's a normal if and only if a baseline was asked for.
pub data Row { region: Text, period: Period, average: Average, normal: Normal? = none }

// The cells are 32-bit floats, so a mean is given to the same precision. A fixed number of places
// would turn rainfall in meters into zeros.
fn mean_text(mean: F64?) -> Text {
  claim if mean is none { result == "" }

  if mean is some(value) { "{F32(value)}" } else { "" }
}

fn anomaly_text(mean: F64?, baseline: F64?) -> Text {
  claim if mean is none or baseline is none { result == "" }
  claim if mean is not none and baseline is not none and mean_text(mean) == mean_text(baseline) {
    result == "0"
  }

  (some(value), some(normal)) = (mean, baseline) else return ""
  if mean_text(value) == mean_text(normal) { return "0" }

  // Two 32-bit floats can be further apart than the largest one.
  anomaly = value - normal
  if F32(anomaly).is_finite() { mean_text(anomaly) } else { "{anomaly}" }
}

fn Row.fields(self) -> List<Text> {
  var fields: List<Text> = [@region, "{@period}", mean_text(@average.mean), "{@average.cells}"]
  if @normal is some(normal) {
    fields += [mean_text(normal.mean), "{normal.years}", anomaly_text(@average.mean, normal.mean)]
  }

  fields
}

pub fn to_csv(unit: Unit, rows: [Row]) -> Text {
  var header: List<Text> = ["region", unit.name, "mean", "cells"]
  if rows.any(row => row.normal is not none) { header += ["baseline", "years", "anomaly"] }

  var writer = csv.Writer.for_programs(',', line_ending: :lf)
  writer.write_row(header)
  for row in rows { writer.write_row(row.fields()) }
  writer.take_text()
}
