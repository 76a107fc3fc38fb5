// Reads the command line, and refuses all that can be refused without the table.
//
// The names in `--send`, and the column in `--only`, are checked as each is looked up among the
// table's headings. A blank or forbidden name waits until then too, so that a table that can't be
// used is refused first, and the names are refused in the order that they were typed.
import cli
import cores
import unicode
import ./plan { Plan, Scheme }
import ./selection { Selection }

// Compares how fairly ballot rotation schemes share the positions among candidates.
data Options {
  schemes: List<cli.File>,  // a program that prints a scheme's counts for each size
  by_precinct: List<cli.File>,  // one that prints them for every precinct
  precincts: cli.File,  // a CSV table with the columns size and turnout
  only: Text?,  // keep just these precincts, as in district=North,South
  send: Text?,  // columns to add to a by-precinct scheme's input, with commas between them
  candidates: Text,  // the names, with commas between them
  time_limit: TimeLimit,  // how long each scheme may run, such as 30s
  jobs: Jobs?,  // how many schemes run at once (default: one for each core)
  detail: Bool,  // show each precinct's exposures in first position
} where schemes.size + by_precinct.size > 0, "too few arguments for SCHEME...: expected at least 1"

type TimeLimit = Duration where it > 0s, "must be more than 0s"
type Jobs = Int where it >= 1

Options is cli.Cli {
  schemes as "SCHEME",
  by_precinct as "--by-precinct SCHEME",
  precincts as "-p --precincts FILE",
  only as "--only COLUMN=VALUES",
  send as "--send COLUMNS",
  candidates as "-c --candidates NAMES",
  time_limit as "-t --time-limit TIME",
  jobs as "-j --jobs N"
}

// What the command line asks for: how to read the table, and what to run on it.
pub data Request { precincts: cli.File, sent_names: List<Text>, only: Selection?, plan: Plan }

// A value that `cli.read` accepts as text, but that makes no sense for its option.
pub type BadValue =
  | blank_candidate
  | repeated_candidate(Text)
  | no_equals_sign
  | blank_column
  | blank_value

pub fn BadValue.message(self) -> Text {
  match self {
    :blank_candidate => "a candidate's name is blank"
    :repeated_candidate(name) => "two candidates are named {name}"
    :no_equals_sign => "--only needs a column, an = and the values, as in district=North,South"
    :blank_column => "the column's name in --only is blank"
    :blank_value => "a value in --only is blank"
  }
}

// Fails with a `cli.Error` or a BadValue, for the first mistake that it comes to.
pub fn read() -> Request {
  // Every option reaches the request unchanged.
  claim if succeeds {
    any cli.read<Options>(_, _, _, _, _) returned options {
      result.precincts == options.precincts
        and result.sent_names == parse_sent_names(options.send)
        and is_selection_of(result.only, options.only)
        and has_schemes_of(result.plan, options)
        and result.plan.time_limit == options.time_limit
        and result.plan.keeps_detail == options.detail
        and (options.jobs is none or options.jobs == result.plan.jobs)
        and any parse_candidates(list) returned names {
          list == options.candidates and names == result.plan.candidates
        }
    }
  }

  options = cli.read<Options>("rotation", reject_repeats: true)
  refuse_what_cli_allows()
  plan = Plan {
    schemes: options.schemes.map(file => Scheme { path: file.text(), kind: :ordinary })
      + options.by_precinct.map(file => Scheme { path: file.text(), kind: :by_precinct }),
    candidates: parse_candidates(options.candidates),
    time_limit: options.time_limit,
    jobs: options.jobs else cores.count(),
    keeps_detail: options.detail,
  }

  Request {
    precincts: options.precincts,
    sent_names: parse_sent_names(options.send),
    only: options.only.map(typed => parse_selection(typed)),
    plan,
  }
}

spec fn has_schemes_of(plan: Plan, options: Options) -> Bool {
  ordinary = options.schemes.size
  plan.schemes.size == ordinary + options.by_precinct.size and every at, scheme in plan.schemes {
    if at < ordinary {
      scheme.kind == :ordinary and scheme.path == options.schemes[at].text()
    } else {
      scheme.kind == :by_precinct and scheme.path == options.by_precinct[at - ordinary].text()
    }
  }
}

spec fn is_selection_of(only: Selection?, option: Text?) -> Bool {
  typed = option else return only is none
  parse_selection(typed) returns selection and only == selection
}

// ## Command lines that `cli.read` accepts, but shouldn't

fn refuse_what_cli_allows() {
  words = option_words()

  // Its `reject_repeats` doesn't cover a flag.
  if words.count(word => word == "--detail") > 1 {
    fail cli.invalid("rotation", "--detail was given twice")
  }

  // It would take all but the first of `--by-precinct *.sh` for ordinary schemes.
  if scheme_after_by_precinct(words) is some(scheme) {
    problem: LogLine = "--by-precinct takes one scheme, but {scheme} comes straight after its value"
    fail cli.invalid("rotation", "{problem}. Repeat the option, or put ordinary schemes first")
  }
}

// Returns the arguments before any `--`. Once `cli.read` has accepted them, one that looks like an
// option is one, since a value that looks like that has to be joined to its option's name.
fn option_words() -> List<Text> {
  words = Env.args()
  options_end = words.find_where(word => word == "--") else words.size
  words[..options_end].map(word => "{word}")
}

// Returns the first scheme that comes straight after a value of --by-precinct.
fn scheme_after_by_precinct(words: [Text]) -> Text? {
  for at, word in words {
    follows_value = (at >= 1 and words[at - 1].starts_with("--by-precinct="))
      or (at >= 2 and words[at - 2] == "--by-precinct")
    if follows_value and not word.starts_with("-") { return word }
  }

  none
}

// ## The options that hold lists

fn parse_candidates(list: Str) -> List<Text> {
  var names = List<Text>(), seen = Set<Text>()
  for part in list.split(',') {
    name = unicode.trim(part)
    if name.is_empty() { fail BadValue.blank_candidate }
    if not seen.add(unicode.name_key(name)) { fail BadValue.repeated_candidate(name) }

    names.push(name)
  }

  names
}

fn parse_sent_names(list: Text?) -> List<Text> {
  names = list else return []
  names.split(',').map(name => copy name.trim())
}

pub fn parse_selection(typed: Str) -> Selection {
  (name, some(list)) = typed.cut('=') else fail BadValue.no_equals_sign
  column = name.trim()
  if column.is_empty() { fail BadValue.blank_column }

  values = list.split(',').map(value => copy value.trim())
  if values.any(value => value.is_empty()) { fail BadValue.blank_value }
  Selection { column, values }
}
