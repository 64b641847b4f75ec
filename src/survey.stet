// Answers a researcher's question: fetches the tiles that it needs, and adds up each region's
// cells.
import time { YearMonth }
import ./archive { Archive, Setback, TileName, Unavailable }
import ./cache { Cache }
import ./catalogs { Catalog, InvalidIndex }
import ./means { Sum }
import ./regions { Region }
import ./report { Row }

pub data Question { variable: Text, months: List<YearMonth>, regions: List<Region> }

// Says which file the archive couldn't supply, and why.
pub data NotSupplied { file: Text, reason: Text }

// A month that's absent is noticed now, before any of the limit is spent on tiles.
fn read_catalog(edit source: Archive, question: Question) -> Catalog {
  file = "{question.variable}/index.json"
  catalog = catalogs.parse(source.index(question.variable)) catch Unavailable { reason }
      | InvalidIndex { reason } {
    fail NotSupplied { file, reason }
  }

  if question.months.first_where(month => not catalog.months.has(month)) is some(absent) {
    fail NotSupplied { file, reason: "the archive has no data for {absent}" }
  }

  catalog
}

// Returns a sum for each region.
fn sum_month(
  edit source: Archive,
  kept: Cache,
  catalog: Catalog,
  question: Question,
  month: YearMonth,
) -> List<Sum> {
  expected = catalog.months.get(month) else panic("read_catalog has checked the months")
  var sums = List.filled(question.regions.size, Sum.new())
  for number, tile in catalog.tiles {
    if not question.regions.any(region => tile.overlaps(region)) { continue }

    name = TileName { variable: question.variable, month, number }
    cached = kept.fetch(edit source, name, expected[number]) catch Unavailable { reason } {
      fail NotSupplied { file: name.text(), reason }
    }

    for at, region in question.regions {
      tile.add_cells(region, catalog.fill_value, edit sums[at], cached)
    }
  }

  sums
}

// Returns a row for each region and month. Tiles are kept in `folder`.
pub fn answer(edit source: Archive, folder: Path, question: Question) -> List<Row> {
  kept = Cache.open(folder, question.variable)
  catalog = read_catalog(edit source, question)
  sums = question.months.map(month => sum_month(edit source, kept, catalog, question, month))

  var rows = List<Row>()
  for at, region in question.regions {
    for index, month in question.months {
      rows.push(Row { region: region.name, month, sum: sums[index][at] })
    }
  }

  rows
}
