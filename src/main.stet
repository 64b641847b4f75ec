// tilefetch: regional means from a reanalysis archive. README.md shows how to run it.
import cli
import io
import settings
import system
import time { YearMonth }
import web
import ./archive { Archive }
import ./baselines { Baseline }
import ./cache { LinkedOut }
import ./file_names { archive_name }
import ./origins { Address }
import ./pace { Limit, Requests, WindowLength }
import ./periods { Unit }
import ./questions { Question }
import ./redirects { Redirects }
import ./regions { Region }
import ./report
import ./survey { NotSupplied }
import ./turns { DamagedHistory, Interrupted, Turns }

// Every request goes through the one function that waits for a turn.
claim never uses web.Http.send except [archive.Archive.request]

// No request is sent for any address but the one that the user gave.
claim before Address.open(address, _, _) {
  any settings.parse_url returned some(given) { address.given == given }
}

// A variable's name is part of a URL and of a folder's name.
type Variable = Text where is_variable(it), "must be letters, digits, _ and -"

fn is_variable(name: Str) -> Bool {
  not name.is_empty()
    and name.bytes.all(byte => byte.is_letter() or byte.is_digit() or byte is '_' | '-')
}

// Downloads a variable's tiles, and prints each region's means as CSV.
data Options {
  archive: cli.Setting,      // the archive's address
  limit: Requests,           // the most requests that the archive allows in one period
  per: WindowLength,         // the length of that period, such as 90s, 1m or 24h
  variable: Variable,        // the archive's name for the variable, such as t2m
  from: YearMonth,           // the first month
  to: YearMonth,             // the last month
  unit: Unit = :month,       // the period that each row is for
  baseline: Baseline?,       // the years to compare each period with, such as 1991-2020
  regions: List<Region>,     // NAME=SOUTH,NORTH,WEST,EAST in degrees, once for each region
  cache: cli.File?,          // where to keep the tiles, if not in ./tiles
  redirects: Redirects = 5,  // the most redirects to follow in a row
}
  where from <= to, "--from is after --to",
    not periods.within(unit, from, to).is_empty(),
    "--by needs a whole period between --from and --to",
    not regions.is_empty(), "--region is needed",
    Set.of(regions.map(region => region.name)).size == regions.size,
    "two regions have the same name"

Options is cli.Cli {
  archive as "--archive URL",
  per as "--per DURATION",
  variable as "--variable NAME",
  from as "--from YYYY-MM",
  to as "--to YYYY-MM",
  unit as "--by",
  baseline as "--baseline FIRST-LAST",
  regions as "--region BOX",
  cache as "--cache FOLDER",
  redirects as "--redirects N"
}

data BadAddress {}

// The limit is the user's, so the history of requests doesn't go with the tiles or the working
// folder.
fn state_folder() -> Path {
  settings.path("XDG_STATE_HOME/tilefetch")
    else settings.path("HOME/.local/state/tilefetch")
    else fail settings.invalid("HOME", "it isn't set")
}

fn connect(url: Url?, max_redirects: Redirects, limit: Limit) -> Archive {
  address = Address.of(url else fail BadAddress {}) else fail BadAddress {}
  turns = Turns.open(state_folder(), address.origin.host, limit)
  Archive.new(archive_name(address), address, max_redirects, limit, turns)
}

fn warn_of_left_over(unit: Unit, months: [YearMonth]) {
  if months.is_empty() { return }
  names = months.map(month => "{month}").join(", ")
  io.print_error("tilefetch: left over, as not part of a whole {unit.name}: {names}")
}

fn run(options: Options) {
  question = Question {
    variable: options.variable,
    periods: periods.within(options.unit, options.from, options.to),
    baseline: options.baseline,
    regions: options.regions,
  }

  warn_of_left_over(options.unit, periods.left_over(options.unit, options.from, options.to))

  folder: Path = if options.cache is some(chosen) { chosen.path() } else { "tiles" }
  limit = Limit { requests: options.limit, per: options.per }

  var source = connect(settings.parse_url(options.archive.setting()), options.redirects, limit)
  rows = survey.answer(edit source, folder, question)
  io.with_stdout(print => print(report.to_csv(options.unit, rows)))
}

fn report_error(exit_code: u8, message: Str) -> u8 {
  io.report(exit_code, "tilefetch: {system.unquoted_line(message)}")
}

fn main() -> u8 {
  options = cli.read<Options>("tilefetch") catch e { return cli.report(e) }
  run(options) catch failure {
    return match failure {
      NotSupplied(e) => report_error(1, "{e.file}: {e.reason}")
      Interrupted(_) => report_error(1, "interrupted")
      BadAddress(_) => report_error(2, "--archive must be an http or https URL")
      settings.Invalid(e) => io.report(2, "tilefetch: {e}")
      DamagedHistory(e) => report_error(
        3,
        "{e.file} is damaged ({e.reason}). Wait out the archive's limit, and then remove it",
      )
      LinkedOut(e) => report_error(
        3,
        "{e.link} is a link that leads out of the cache. Only the whole cache can be linked to another disk",
      )
      io.Error(e) => report_error(3, e.unquoted())
    }
  }

  0
}
