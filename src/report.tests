import ./angles { Latitude }

fn line_for(region: Str, cell: F32) -> Text {
  var sum = Sum.new()
  sum.add(cell, -9999.0, means.weight_at(33))
  text = to_csv([Row { region, month: YearMonth { year: 2020, month: 1 }, sum }])
  text.strip_prefix("region,month,mean,cells\n") else panic("there's a header")
}

test line_for {
  "Sahel", 288.15        => "Sahel,2020-01,288.15,1\n"
  "Sahel", 0.0           => "Sahel,2020-01,0,1\n"
  "Sahel", -9999.0       => "Sahel,2020-01,,0\n"
  "Sahel", 0.00001234567 => "Sahel,2020-01,0.00001234567,1\n"
  "Alps, west", -3.5     => "\"Alps, west\",2020-01,-3.5,1\n"
}

test "the mean of one cell reads back as that cell" (cell: F32) {
  if cell.is_finite() and cell != -9999.0 {
    expect line_for("a", cell).split(',').get(2)?.to_f32() == cell
  }
}

fn printed_mean(cells: [(Latitude, F32)]) -> Text {
  var sum = Sum.new()
  for (latitude, value) in cells { sum.add(value, -9999.0, means.weight_at(latitude)) }
  mean_text(sum)
}

test "a region that's dry except on the pole has a mean of zero" {
  expect printed_mean([(90, 5.0), (60, 0.0), (0, 0.0)]) == "0"
}
