// Answers a researcher's question: fetches the tiles that it needs, and adds up each region's
// cells.
import time { YearMonth }
import ./archive { Archive }
import ./averages { Series }
import ./baselines { Normal }
import ./cache { Cache, CachedTile }
import ./catalogs { Catalog, InvalidIndex }
import ./fetches { fetch_index }
import ./file_names { TileName, index_path }
import ./means { Sum, Term }
import ./periods { PartOfYear }
import ./questions { Question }
import ./regions { Region }
import ./report { Row }
import ./retries { Unavailable }
import ./tiles { ColumnsByRegion, Tile }

// Says which file the archive couldn't supply, and why.
pub data NotSupplied { file: Text, reason: Text }

fn absent_month(variable: Str, month: Str) -> NotSupplied {
  NotSupplied { file: index_path(variable), reason: "the archive has no data for {month}" }
}

// A month that's absent is noticed now, before any of the limit is spent on tiles.
fn read_catalog(edit source: Archive, variable: Str, months: [YearMonth]) -> Catalog {
  claim if succeeds {
    last catalogs.parse returned parsed and identical(result, parsed)
  }

  catalog = catalogs.parse(fetch_index(edit source, variable)) catch Unavailable { reason }
      | InvalidIndex { reason } {
    fail NotSupplied { file: index_path(variable), reason }
  }

  if months.first_where(month => not catalog.months.has(month)) is some(absent) {
    fail absent_month(variable, "{absent}")
  }

  catalog
}

spec fn tile_terms(catalog: Catalog, number: Int, region: Region, contents: [List<u8>]) -> [Term] {
  tile = catalog.tiles.get(number) else return []
  bytes = contents.get(number) else return []
  tile.terms(region, catalog.fill_value, bytes)
}

// The terms of the region's cells in the first `count` tiles, if the tiles hold `contents`.
spec fn region_terms(catalog: Catalog, region: Region, contents: [List<u8>], count: Int) -> [Term] {
  range_list(0, count).flat_map(number => tile_terms(catalog, number, region, contents))
}

// Adds the tile's cells to the sum of each region that they lie in.
fn add_tile(
  tile: Tile,
  cached: CachedTile,
  fill_value: F32,
  regions: [Region],
  by_region: ColumnsByRegion,
  edit sums: List<Sum>,
) {
  require sums.size == regions.size
  proved require tiles.has_expected_columns(by_region, tile.longitudes, regions)

  claim sums.size == regions.size
  claim every contents: List<List<u8>> {
    if succeeds and cache.holds(contents) and contents.get(cached.number) is some(bytes) {
      every at, region in regions {
        identical(sums[at].terms, (old sums)[at].terms + tile.terms(region, fill_value, bytes))
      }
    }
  }

  for at, columns in by_region {
    invariant every contents: List<List<u8>> {
      if cache.holds(contents) and contents.get(cached.number) is some(bytes) {
        every other, region in regions {
          if by_region.has(other) and not _rest.has(other) {
            identical(
              sums[other].terms,
              (old sums)[other].terms + tile.terms(region, fill_value, bytes),
            )
          } else {
            identical(sums[other].terms, (old sums)[other].terms)
          }
        }
      }
    }

    tile.add_cells(regions[at], columns, fill_value, edit sums[at], cached)
  }
}

// Returns a sum for each region.
fn sum_month(
  edit source: Archive,
  kept: Cache,
  catalog: Catalog,
  question: Question,
  by_tile: [Frozen<ColumnsByRegion>],
  month: YearMonth,
) -> List<Sum> {
  proved require by_tile.size == catalog.tiles.size and every number, tile in catalog.tiles {
    tiles.has_expected_columns(by_tile[number].value, tile.longitudes, question.regions)
  }

  claim if succeeds { result.size == question.regions.size }

  // Each region's sum has each of its cells in every tile once, and no others.
  claim every contents: List<List<u8>> {
    if succeeds and cache.holds(contents) and contents.size == catalog.tiles.size {
      every at, region in question.regions {
        identical(result[at].terms, region_terms(catalog, region, contents, catalog.tiles.size))
      }
    }
  }

  // The tiles are that month's, and each is checked against its own checksums.
  claim before Cache.fetch(_, _, name, checksums) {
    name.month == month
      and catalog.months.get(month) is some(listed)
      and listed.get(name.number) == checksums
  }

  // A tile that no region has a cell in isn't fetched.
  claim before Cache.fetch(_, _, name, _) {
    catalog.tiles.get(name.number) is some(tile)
      and any region in question.regions { tile.overlaps(region) }
  }

  expected = catalog.months.get(month) else panic("read_catalog has checked the months")
  var sums = List.filled(question.regions.size, Sum.new())
  for number, tile in catalog.tiles {
    invariant every contents: List<List<u8>> {
      if cache.holds(contents) and contents.size == catalog.tiles.size {
        every at, region in question.regions {
          identical(sums[at].terms, region_terms(catalog, region, contents, number))
        }
      }
    }

    by_region = by_tile[number].value
    if not by_region.any((at, _) => tile.has_row_in(question.regions[at])) { continue }

    name = TileName { variable: question.variable, month, number }
    cached = kept.fetch(edit source, name, expected[number]) catch Unavailable { reason } {
      fail NotSupplied { file: name.path(), reason }
    }

    add_tile(tile, cached, catalog.fill_value, question.regions, by_region, edit sums)
  }

  sums
}

// `sums` has a list for each of the months, with a sum for each region.
fn series_of(months: [YearMonth], sums: [List<Sum>], at: Size) -> Series {
  claim if months.all_distinct(month => month) {
    every index, month in months { identical(result.get(month), sums[index][at]) }
  }

  var series = Series()
  for index, month in months { series[month] = sums[index][at] }
  series
}

fn normals_of(question: Question, series: Series) -> Map<PartOfYear, Normal> {
  baseline = question.baseline else return Map()
  Map.of(question.parts(), part => (part, baseline.normal(series, part)))
}

fn region_rows(question: Question, region: Str, series: Series) -> List<Row> {
  claim result.size == question.periods.size
  claim every index, period in question.periods {
    identical(result[index], Row {
      region,
      period,
      average: averages.over_period(series, period),
      normal: question.baseline?.normal(series, period.part),
    })
  }

  normals = normals_of(question, series)
  question.periods.map(period => Row {
    region,
    period,
    average: averages.over_period(series, period),
    normal: normals.get(period.part),
  })
}

fn to_rows(question: Question, months: [YearMonth], sums: [List<Sum>]) -> List<Row> {
  claim result.size == question.regions.size * question.periods.size
  claim every at, region in question.regions {
    every index, row in region_rows(question, region.name, series_of(months, sums, at)) {
      identical(result[at * question.periods.size + index], row)
    }
  }

  var rows = List<Row>()
  for at, region in question.regions {
    rows.append(region_rows(question, region.name, series_of(months, sums, at)))
  }

  rows
}

spec fn was_summed(month: YearMonth, sums: [Sum]) -> Bool {
  any sum_month(month: summed) returned found { summed == month and identical(found, sums) }
}

// Returns a row for each region and period. Tiles are kept in `folder`.
pub fn answer(edit source: Archive, folder: Path, question: Question) -> List<Row> {
  claim before sum_month(catalog: used, question: asked) {
    asked == question and last read_catalog returned catalog and identical(used, catalog)
  }

  // No tile is requested that no row needs.
  claim before Cache.fetch(_, _, name, _) { question.needs(name.month) }

  // The rows come from each month's own sums.
  claim if succeeds {
    last to_rows(asked, needed, sums) returned rows
      and asked == question
      and needed == question.months()
      and identical(result, rows)
      and sums.size == needed.size
      and every index, month in needed { was_summed(month, sums[index]) }
  }

  if question.starts_too_early() { fail absent_month(question.variable, "-0001-12") }

  months = question.months()
  kept = Cache.open(folder, question.variable, source.name)
  catalog = read_catalog(edit source, question.variable, months)
  by_tile = tiles.columns_by_tile(catalog.tiles, question.regions)
  var sums = List<List<Sum>>()
  for index, month in months {
    invariant sums.size == index
    invariant every done in 0..index { was_summed(months[done], sums[done]) }

    sums.push(sum_month(edit source, kept, catalog, question, by_tile, month))
  }

  to_rows(question, months, sums)
}
