// Seasons, years, baselines and anomalies.
import server/scenarios { CommandResult, Peers }
import ../main { Command, long_run, with_archive }
import ../periods { Unit }
import ./fake_archive { FakeArchive, Grid, fill, month_name, months_requested, stock_archive }

with scenarios
with Peers = FakeArchive {}

// ## Seasons and years

// One cell from 2019-12 to 2021-02, which is 0 except in the Februaries.
fn stock_two_winters() {
  var months: List<(Text, Grid)> = [("2019-12", [0])]
  for index in 0..14 {
    cell: F32 = if index == 1 { 91 } else if index == 13 { 90 } else { 0 }
    months.push((month_name(index), [cell]))
  }

  stock_archive(months)
}

test "each whole season gets a row, and the months left over are named" {
  run_as_written()  // Shorter tests try this command with damaged input.
  stock_two_winters()
  with_archive(() => {
    run = Command { ..long_run, from: "2019-11", to: "2021-03", unit: "season" }.run()
    expect run.exit_code == 0
    expect run.stdout == """
      region,season,mean,cells
      a,2020-DJF,29,1
      a,2020-MAM,0,1
      a,2020-JJA,0,1
      a,2020-SON,0,1
      a,2021-DJF,28,1

      """
    expect run.stderr.lines()[0]
      == "tilefetch: left over, as not part of a whole season: 2019-11, 2021-03"
  })
}

test "a year needs only its own twelve months" {
  run_as_written()  // Shorter tests try this command with damaged input.
  stock_two_winters()
  with_archive(() => {
    run = Command { ..long_run, from: "2019-11", to: "2021-03", unit: "year" }.run()
    expect run.stdout == "region,year,mean,cells\na,2020,7.2103825,1\n"
    expect run.stderr.contains("whole year: 2019-11, 2019-12, 2021-01, 2021-02, 2021-03\n")
    expect months_requested() == List.filled_by(12, month_name)
  })
}

test "a season has its months' fewest cells, and no mean if one of them has none" {
  stock_archive([("2020-03", [1, 3]), ("2020-04", [2, fill]), ("2020-05", [4, 6])])
  with_archive(() => {
    spring = Command { ..long_run, from: "2020-03", to: "2020-05", unit: "season" }
    run = Command { ..spring, regions: ["a=0,0,0,1", "b=0,0,1,1"] }.run()
    expect run.stdout == "region,season,mean,cells\na,2020-MAM,3.0108695,1\nb,2020-MAM,,0\n"
    expect not run.stderr.contains("left over")
  })
}

// ## Baselines

fn stock_julys() {
  stock_archive([
    ("1991-07", [10, 10, 1, 0.1]),
    ("1992-07", [11, fill, 2, 0.1]),
    ("1993-07", [fill, fill, 3, 0.1]),
    ("1994-07", [12, 12, 4, 0.1]),
    ("1995-07", [15, 15, 5, 0.1]),
    ("2024-07", [13.5, 13.5, fill, 0.1]),
    ("2024-08", [0, 0, 0, 0.1]),
  ])
}

const four_regions = Command {
  ..long_run,
  regions: ["a=0,0,0,0", "b=0,0,1,1", "c=0,0,2,2", "d=0,0,3,3"],
}

test "a July is compared with the baseline's Julys that have a mean" {
  run_as_written()  // Shorter tests try this command with damaged input.
  stock_julys()
  with_archive(() => {
    july = Command { ..four_regions, from: "2024-07", to: "2024-07", baseline: "1991-1995" }
    expect july.run().stdout == """
      region,month,mean,cells,baseline,years,anomaly
      a,2024-07,13.5,1,12,4,1.5
      b,2024-07,13.5,1,,3,
      c,2024-07,,0,3,5,
      d,2024-07,0.1,1,0.1,5,0

      """
    expect months_requested() == ["1991-07", "1992-07", "1993-07", "1994-07", "1995-07", "2024-07"]
  })
}

test "the earliest needed month that the archive lacks is named before any tile is fetched" {
  (from, to, unit, baseline, absent) = each(
    ("2024-07", "2024-08", "month", "1991-1995", "1991-08"),
    ("2024-06", "2024-07", "month", "1991-1995", "1991-06"),
    ("1990-07", "1990-07", "month", "1991-1996", "1990-07"),
    ("2024-07", "2024-07", "month", "0000-9999", "0000-07"),
    ("2023-12", "2024-02", "season", "0001-0001", "0000-12"),
    ("2023-09", "2024-02", "season", "0000-1991", "-0001-12"),
  )
  stock_julys()
  with_archive(() => {
    expect Command { ..four_regions, from, to, unit, baseline }.run() == CommandResult {
      exit_code: 1,
      stderr: "tilefetch: t2m/index.json: the archive has no data for {absent}\n",
    }

    expect months_requested() == []
  })
}

test "a baseline's winters begin in the December before, and are fetched once" {
  run_as_written()  // Shorter tests try this command with damaged input.
  stock_two_winters()
  with_archive(() => {
    winter = Command { ..long_run, from: "2020-12", to: "2021-02", unit: "season" }
    for requests in [7, 8] {
      expect Command { ..winter, baseline: "2020-2021" }.run().stdout
        == "region,season,mean,cells,baseline,years,anomaly\na,2021-DJF,28,1,28.5,2,-0.5\n"
      expect Peers.requests.size == requests
    }

    expect months_requested() == ["2019-12", "2020-01", "2020-02", "2020-12", "2021-01", "2021-02"]
    expect Peers.requests.last() == "t2m/index.json"

    run = Command { ..winter, baseline: "2019-2021" }.run()
    expect run.exit_code == 1 and run.stderr.contains("2018-12")
  })
}

// ## A plain model of periods and baselines

// The model counts months from January 2020, and its archive has 2020 to 2026.
const model_months = 84

fn label_of(unit: Unit, index: Int) -> Text {
  seasons = ["DJF", "DJF", "MAM", "MAM", "MAM", "JJA", "JJA", "JJA", "SON", "SON", "SON", "DJF"]
  match unit {
    :month => month_name(index)
    :season => "{2020 + (index + 1) / 12}-{seasons[index % 12]}"
    :year => "{2020 + index / 12}"
  }
}

fn months_of(unit: Unit, label: Str) -> List<Int> {
  List.filled_by(model_months, index => index).filter(index => label_of(unit, index) == label)
}

// The mean and the cells of a region that has each month's first `width` cells.
fn plain_average(months: [Int], width: Size) -> (F64?, Int) {
  var total = 0.0, days = 0, fewest = width
  for index in months {
    values = Peers.grids[index][..width].filter(value => value != fill)
    if values.is_empty() { return (none, 0) }
    february = if index % 48 == 1 { 29 } else { 28 }
    length = [31, february, 31, 30, 31, 30, 31, 31, 30, 31, 30, 31][index % 12]
    total += F64(length) * values.sum(value => F64(value)) / F64(values.size)
    days += length
    fewest = min(fewest, values.size)
  }

  (total / F64(days), fewest)
}

// The model's cells are whole numbers, and there are two at most, so its sums are exact.
fn figure(value: F64?) -> Text {
  if value is some(number) { "{F32(number)}" } else { "" }
}

// `compared` has the months of the row's period in each of the baseline's years.
fn plain_comparison(mean: F64?, compared: [List<Int>], width: Size) -> Text {
  found = compared.filter_map(months => plain_average(months, width).0)
  if F64(found.size) / F64(compared.size) < 0.8 { return ",,{found.size}," }

  var total = 0.0
  for value in found { total += value }
  normal = total / F64(found.size)
  anomaly = if figure(mean) == figure(normal) {
    "0"
  } else {
    figure(mean.map(value => value - normal))
  }

  ",{figure(normal)},{found.size},{anomaly}"
}

type ModelMonth = Int where 0 <= it < model_months
type ModelYear = Int where 2021 <= it <= 2026
type Gap = first_cell | both_cells

test "periods and baselines match a plain model, and only their months are fetched" (
  unit: Unit,
  ends: (ModelMonth, ModelMonth),
  years: (ModelYear, ModelYear)?,
  gaps: [(ModelMonth, Gap); 6],
  seed: u8,
) {
  set_time_limit(120s)
  var grids: List<Grid> = List.filled_by(model_months, index => [
    F32((index * index + seed) % 41 - 20),
    F32(index * seed % 7),
  ])
  for (index, gap) in gaps {
    grids[index][0] = fill
    if gap is :both_cells { grids[index][1] = fill }
  }

  stock_archive(List.filled_by(model_months, index => (month_name(index), grids[index])))

  (from, to) = (min(ends.0, ends.1), max(ends.0, ends.1))
  asked = List.filled_by(to - from + 1, at => from + at)
  size = match unit {
    :month => 1
    :season => 3
    :year => 12
  }

  whole = asked
    .chunks_by(index => label_of(unit, index))
    .map(months => copy months)
    .filter(months => months.size == size)

  var command = Command {
    ..long_run,
    from: month_name(from),
    to: month_name(to),
    unit: unit.name,
    regions: [],
  }

  var table = "region,{unit.name},mean,cells", baseline = List<Int>()
  if years is some((one, other)) {
    baseline = List.filled_by((one - other).abs() + 1, at => min(one, other) + at)
    command.baseline = "{min(one, other)}-{max(one, other)}"
    table.add(",baseline,years,anomaly")
  }

  var needed = List<Int>()
  for (region, width) in [("narrow", 1), ("wide", 2)] {
    command.regions.push("{region}=0,0,0,{width - 1}")
    for months in whole {
      (label, (mean, cells)) = (label_of(unit, months[0]), plain_average(months, width))
      compared = baseline.map(year => months_of(unit, "{year}{label[4..]}"))
      table.add("\n{region},{label},{figure(mean)},{cells}")
      if years is not none { table.add(plain_comparison(mean, compared, width)) }
      needed += months + compared.flatten()
    }
  }

  with_archive(() => {
    run = command.run()
    if whole.is_empty() {
      expect run.exit_code == 2 and run.stderr.contains("--by") and Peers.requests.is_empty()
    } else {
      expect run.exit_code == 0 and run.stdout == "{table}\n"
      expect months_requested() == Set.of(needed).keys().sorted().map(month_name)

      named = run.stderr.lines().filter(line => line.contains("left over")).join("")
      for index in asked {
        expect named.contains(month_name(index)) == not whole.flatten().has(index)
      }
    }
  })
}
