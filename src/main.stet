// rotation --precincts FILE --candidates NAMES --time-limit TIME [OPTION]... [SCHEME]...
//
// Exits with 0 if every scheme was compared, 1 if the report excludes any, 2 if the options or the
// table can't be used, and 3 if the report couldn't be written.
import cli
import cores
import io
import system
import unicode
import ./election { Election }
import ./plan { Plan, Scheme }
import ./precinct_table
import ./ranking { SchemeResult }
import ./report
import ./runner
import ./selection { Selection }

// Compares how fairly ballot rotation schemes share the positions among candidates.
data Options {
  schemes: List<cli.File>,  // a program that prints a scheme's counts for each size
  by_precinct: List<cli.File>,  // one that prints them for every precinct
  precincts: cli.File,  // a CSV table with the columns size and turnout
  only: Text?,  // keep just these precincts, as in district=North,South
  send: Text?,  // columns to add to a by-precinct scheme's input, with commas between them
  candidates: Text,  // the names, with commas between them
  time_limit: TimeLimit,  // how long each scheme may run, such as 30s
  jobs: Jobs?,  // how many schemes run at once (default: one for each core)
  detail: Bool,  // show each precinct's exposures in first position
} where schemes.size + by_precinct.size > 0, "too few arguments for SCHEME...: expected at least 1"

type TimeLimit = Duration where it > 0s, "must be more than 0s"
type Jobs = Int where it >= 1

Options is cli.Cli {
  schemes as "SCHEME",
  by_precinct as "--by-precinct SCHEME",
  precincts as "-p --precincts FILE",
  only as "--only COLUMN=VALUES",
  send as "--send COLUMNS",
  candidates as "-c --candidates NAMES",
  time_limit as "-t --time-limit TIME",
  jobs as "-j --jobs N"
}

// The options and the table reach the loop that watches the schemes unchanged, and nothing else
// runs a scheme.
claim before runner.watch_schemes(plan, election) {
  any cli.read<Options>(_, _, _, _, _) returned options {
    has_schemes_of(plan, options)
      and plan.time_limit == options.time_limit
      and plan.keeps_detail == options.detail
      and (options.jobs is none or options.jobs == plan.jobs)
      and any parse_candidates(list) returned names {
        list == options.candidates and names == plan.candidates
      }
      and any read_election(file, sent, only) returned table {
        file == options.precincts
          and sent == sent_columns(options.send)
          and parse_selection(options.only) returned only
          and table == election
      }
  }
}

// The report is told of the very selection that its precincts were read with.
claim before report.render(election, _, _, _, only) {
  any read_election(_, _, selected) returned table { table == election and selected == only }
}

claim never uses programs except [runner.watch_schemes]

spec fn has_schemes_of(plan: Plan, options: Options) -> Bool {
  ordinary = options.schemes.size
  plan.schemes.size == ordinary + options.by_precinct.size and every at, scheme in plan.schemes {
    if at < ordinary {
      scheme.kind == :by_size and scheme.path == options.schemes[at].text()
    } else {
      scheme.kind == :by_precinct and scheme.path == options.by_precinct[at - ordinary].text()
    }
  }
}

type BadInput { message: Text }

fn read_election(file: cli.File, sent: [Text], only: Selection?) -> Election {
  // The result is what was parsed from the bytes of that file.
  claim before io.reader(path) { path.display() == file.path().display() }
  claim if succeeds {
    any io.Reader.read_all(_, _) returned contents {
      precinct_table.parse(system.decode_file_name(contents), sent, only) returned result
    }
  }

  bytes = io.reader(file.path()).read_all() catch e { fail BadInput { message: "{e.unquoted()}" } }

  // Replacing the bytes that aren't UTF-8 could give two districts the same name.
  precinct_table.parse(system.decode_file_name(bytes), sent, only) catch problem {
    fail BadInput { message: "{file.text()}: {problem.message()}" }
  }
}

fn sent_columns(list: Text?) -> List<Text> {
  names = list else return []
  names.split(',').map(name => copy name.trim())
}

fn parse_selection(option: Text?) -> Selection? {
  claim if succeeds { (result is none) == (option is none) }
  claim if succeeds and option is some(typed) {
    Selection.parse(typed) returns selection and result == selection
  }

  Selection.parse(try option) catch problem { fail BadInput { message: problem.message } }
}

fn parse_candidates(list: Str) -> List<Text> {
  var names = List<Text>(), seen = Set<Text>()
  for part in list.split(',') {
    name = unicode.trim(part)
    if name.is_empty() { fail BadInput { message: "a candidate's name is blank" } }
    if not seen.add(unicode.name_key(name)) {
      fail BadInput { message: "two candidates are named {name}" }
    }

    names.push(name)
  }

  names
}

// Returns the exit code.
fn compare_schemes(options: Options) -> u8 {
  claim before io.write_stdout(printed) {
    last report.render returned text and printed == text.bytes
  }

  plan = Plan {
    schemes: options.schemes.map(file => Scheme { path: file.text(), kind: :by_size })
      + options.by_precinct.map(file => Scheme { path: file.text(), kind: :by_precinct }),
    candidates: parse_candidates(options.candidates),
    time_limit: options.time_limit,
    jobs: options.jobs else cores.count(),
    keeps_detail: options.detail,
  }

  sent = sent_columns(options.send)
  only = parse_selection(options.only)
  election = read_election(options.precincts, sent, only)
  var results = List<SchemeResult>()
  for scheme, outcome in take runner.run_schemes(plan, election) {
    results.push(SchemeResult { name: plan.schemes[scheme].name(), outcome })
  }

  io.write_stdout(report.render(election, plan.candidates, results, sent, only)) catch e {
    return io.report(3, "rotation: the report is incomplete: {e}")
  }

  if results.any(scheme => scheme.outcome is :excluded(_)) { 1 } else { 0 }
}

// Returns the arguments before any `--`. Once `cli.read` has accepted them, one that looks like an
// option is one, since a value that looks like that has to be joined to its option's name.
fn option_words() -> List<Text> {
  words = Env.args()
  options_end = words.find_where(word => word == "--") else words.size
  words[..options_end].map(word => "{word}")
}

// `reject_repeats` lets a flag be given twice.
fn is_detail_repeated(words: [Text]) -> Bool { words.count(word => word == "--detail") > 1 }

// Returns the first scheme that comes straight after a value of --by-precinct, as with a `*`.
fn stray_scheme(words: [Text]) -> Text? {
  for at, word in words {
    follows_value = (at >= 1 and words[at - 1].starts_with("--by-precinct="))
      or (at >= 2 and words[at - 2] == "--by-precinct")
    if follows_value and not word.starts_with("-") { return word }
  }

  none
}

fn main() -> u8 {
  options = cli.read<Options>("rotation", reject_repeats: true) catch e { return cli.report(e) }
  words = option_words()
  if is_detail_repeated(words) {
    return cli.report(cli.invalid("rotation", "--detail was given twice"))
  }

  if stray_scheme(words) is some(scheme) {
    problem: LogLine = "--by-precinct takes one scheme, but {scheme} comes straight after its value"
    return cli.report(
      cli.invalid("rotation", "{problem}. Repeat the option, or put ordinary schemes first")
    )
  }

  compare_schemes(options) catch e { io.report(2, "rotation: {system.unquoted_line(e.message)}") }
}
