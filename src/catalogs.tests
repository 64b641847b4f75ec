// Three rows and three columns, in tiles of up to two of each: 16, 8, 8 and 4 bytes.
fn sample() -> Text {
  index = """
    \{
      "latitudes": [90, 0.30000000000000004, -90], "longitudes": [0, 120, 240],
      "tile_rows": 2, "tile_columns": 2, "block_size": 10, "fill_value": 9.96921e36,
      "months": \{"2020-01": [[HASH, HASH], [HASH], [HASH], [HASH]]\}
    \}
    """
  index.replace("HASH", json.quote("a".repeat(64)))
}

test "the grid is cut into tiles, across and then down" {
  catalog = parse(sample())
  expect catalog.tiles == [
    Tile { latitudes: [90, 0.3], longitudes: [0, 120] },
    Tile { latitudes: [90, 0.3], longitudes: [240] },
    Tile { latitudes: [-90], longitudes: [0, 120] },
    Tile { latitudes: [-90], longitudes: [240] },
  ]
  expect catalog.months.get(YearMonth { year: 2020, month: 1 }) is some(listed)
    and listed.map(each_tile => each_tile.size) == [16, 8, 8, 4]
}

test "a quarter-degree grid's tiles are numbered and filled in the index's order" {
  latitudes = read_latitudes(List.filled_by(721, row => 90.0 - F64(row) / 4.0))
  longitudes = read_longitudes(List.filled_by(1440, column => F64(column) / 4.0))
  (height, width) = each((721, 1440), (1000, 2000), (360, 7), (1, 720))

  (grid, across) = (cut_grid(latitudes, longitudes, height, width), 1440.ceil_div(width))
  expect grid.size == 721.ceil_div(height) * across
  for number, tile in grid {
    expect tile.latitudes == latitudes[number / across * height..].first_items(height)
    expect tile.longitudes == longitudes[number % across * width..].first_items(width)
  }
}

test "every thousandth of a degree is read back from a 32-bit float" {
  for thousandths in -180_000..=360_000 {
    expect to_degrees(F64(F32(F64(thousandths) / 1e3))) == Degrees.units(thousandths * 1000)
  }
}

type Thousandths = Int where -180_000 <= it <= 360_000
type Drift = Int where -25 <= it <= 25
type Tenths = Int where -4 <= it <= 4

test "a coordinate goes to the nearest millionth, and to a thousandth that's within 20 of those" (
  thousandths: Thousandths,
  millionths: Drift,
  beyond: Tenths,
) {
  nearest = thousandths * 1000 + millionths
  expected = if millionths.abs() <= 20 { thousandths * 1000 } else { nearest }
  expect to_degrees(F64(nearest * 10 + beyond) / 1e7) == Degrees.units(expected)
}

test "a coordinate that's halfway between two millionths goes to the even one" {
  expect read_latitudes([0.0078125, -0.0234375]) == [0.007812, -0.023438]
}

test "a coordinate that's very near a pole or a full turn is exactly there" {
  expect read_latitudes([90.00002, -89.99998]) == [90, -90]
  expect read_longitudes([360.00002, -180.00002]) == [360, -180]
  expect read_latitudes([90.000021]) fails InvalidIndex { .. }
  expect read_latitudes([90.0, 89.99999]) fails InvalidIndex { .. }
  expect read_longitudes([0.0, 359.99999]) fails InvalidIndex { .. }
}

test "the fill value matches the cells' bits, with however many digits it's written" {
  catalog = parse(sample().replace("9.96921e36", each("9.96921e36", "9.969209968386869e+36")))
  expect catalog.fill_value.bits() == 0x7cf0_0000
}

test "the fill value is the nearest 32-bit float, or an infinity if it's beyond them all" {
  (written, nearest): (Str, F32) = each(
    ("7.038531e-26", 7.038531e-26),  // By way of an F64, this would be one step off.
    ("-3.403e+38", -F32.infinity()),
    ("1e39", F32.infinity()),
  )
  expect parse(sample().replace("9.96921e36", written)).fill_value == nearest
  expect parse(sample().replace("9.96921e36", `"NaN"`)).fill_value.is_nan()
}

test "an index that doesn't add up is refused" {
  (right, wrong, reason) = each(
    ("[90,", "[90.5,", "latitudes"),
    ("[90,", "[1e300,", "latitudes"),
    ("[90,", "[-90,", "latitudes"),
    ("[0, 120, 240]", "[]", "longitudes"),
    ("240]", "360]", "longitudes"),
    ("240]", "361]", "longitudes"),
    (`"tile_rows": 2`, `"tile_rows": 0`, "tile_rows"),
    (`"tile_rows": 2`, `"tile_rows": 3`, "2020-01 should list 2 tiles"),
    (`"block_size": 10`, `"block_size": 16`, "tile 0 of 2020-01"),
    (`"months": {`, `"months": {}, "other": {`, "no months"),
    ("fill_value", "fill", "fill_value"),
    ("9.96921e36", each("1e309", "null", `"none"`), "fill_value"),
    ("2020-01", "2020-13", "months"),
    ("aaaa", "aaaz", "SHA-256"),
  )
  _ = parse(sample().replace(right, wrong)) catch e {
    expect e.reason.contains(reason)
    return
  }

  expect false
}
