// alphabet-impact --source FILE [--ways N] [--region TEXT] REGISTER TABLE...
//
// Reports what each proposed Latin alphabet would do to a register of Cyrillic place names.
import cli
import io
import system
import ./alphabet_file
import ./comparison
import ./extract { Extract }
import ./impact
import ./lists/ways_back_list { WayCount }
import ./proposal { Proposal }
import ./register
import ./report { Report }
import ./sections { Invalid }

// Compares Cyrillic-to-Latin tables on a register of place names.
data Options {
  register: cli.File,  // a CSV file with a column called name, and perhaps one called id
  tables: TableFiles,  // a proposal's [letters] and [spellings]
  source: cli.File,    // the Cyrillic alphabet's [letters] and [signs]
  ways: WayCount = 5,  // how many other ways back to list for a name
  region: Text?,       // report on just the places that have this in the column called region
}

type TableFiles = List<cli.File> where it.size > 0

Options is cli.Cli {
  register as "REGISTER", tables as "TABLE", source as "--source FILE", region as "--region TEXT"
}

type Failure = bad_input(Text) | output_lost(Text)

fn load<T: Owned>(file: cli.File, parse: fn(Str) -> T fails Invalid) -> T {
  text = io.read_text(file.path()) catch e { fail Failure.bad_input(e.unquoted()) }
  parse(text) catch e {
    location = if e.line is some(line) { "{file.text()}:{line}" } else { "{file.text()}" }
    fail Failure.bad_input("{location}: {e.message}")
  }
}

fn print(text: Str) {
  io.with_stdout(add => add(text)) catch e {
    fail Failure.output_lost("the report is incomplete: {e.unquoted()}")
  }
}

// Nothing is printed until every file has been read.
fn run(options: Options) {
  source = load(options.source, alphabet_file.read_source)
  region = options.region.map(typed => register.normalize_region(typed))
  places = load(options.register, text => register.read(text, needs_regions: region is not none))
  if region is some(wanted) and not places.any(place => extract.covers(region, place)) {
    fail Failure.bad_input("{options.register.text()}: no place is in the region \"{wanted}\"")
  }

  reports = options.tables.map(file => {
    proposal = load(file, text => Proposal.read(text, source))
    Report(file.text(), Extract(impact.assess(places, proposal), region))
  })

  if region is some(wanted) { print("{extract.heading(wanted, places)}\n") }
  print(comparison.section(reports))
  for each_report in reports { print("\n{each_report.details(options.ways)}") }
}

fn main() -> u8 {
  options = cli.read<Options>("alphabet-impact") catch e { return cli.report(e) }
  run(options) catch failure {
    return match failure {
      :bad_input(message) => complain(2, message)
      :output_lost(message) => complain(3, message)
    }
  }

  0
}

fn complain(exit_code: u8, message: Str) -> u8 {
  io.report(exit_code, "alphabet-impact: {system.unquoted_line(message)}")
}
