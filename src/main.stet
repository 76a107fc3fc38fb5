// rotation --precincts FILE --candidates NAMES --time-limit TIME [OPTION]... [SCHEME]...
//
// Exits with 0 if every scheme was compared, 1 if the report excludes any, 2 if the options or the
// table can't be used, and 3 if the report couldn't be written.
import cli
import io
import system
import ./election { Election }
import ./options { BadValue, Request }
import ./plan { Plan }
import ./precinct_table
import ./ranking { SchemeResult }
import ./report
import ./runner
import ./selection { Selection }

// The options and the table reach the loop that watches the schemes unchanged, and nothing else
// runs a scheme.
claim before runner.watch_schemes(plan, election) {
  any options.read returned request {
    plan == request.plan and any read_election(file, sent_names, only) returned table {
      file == request.precincts
        and sent_names == request.sent_names
        and only == request.only
        and table == election
    }
  }
}

// The report is told of the very selection that its precincts were read with.
claim before report.render(election, _, _, _, only) {
  any read_election(_, _, selected) returned table { table == election and selected == only }
}

claim before io.write_stdout(printed) { last report.render returned text and printed == text.bytes }

claim never uses programs except [runner.watch_schemes]

fn main() -> u8 {
  request = options.read() catch e {
    return match e {
      cli.Error(mistake) => cli.report(mistake)
      BadValue(bad) => refuse(bad.message())
    }
  }

  election = read_election(request.precincts, request.sent_names, request.only) catch e {
    return refuse(e.message)
  }

  results = judge_schemes(request.plan, election)
  print_report(request, election, results) catch e {
    return io.report(3, "rotation: the report is incomplete: {e}")
  }

  if results.any(scheme => scheme.outcome is :excluded(_)) { 1 } else { 0 }
}

// Returns the exit code.
fn refuse(message: Str) -> u8 { io.report(2, "rotation: {system.unquoted_line(message)}") }

type BadTable { message: Text }

fn read_election(file: cli.File, sent_names: [Text], only: Selection?) -> Election {
  // The result is what was parsed from the bytes of that file.
  claim before io.reader(path) { path.display() == file.path().display() }
  claim if succeeds {
    any io.Reader.read_all(_, _) returned contents {
      precinct_table.parse(system.decode_file_name(contents), sent_names, only) returned result
    }
  }

  bytes = io.reader(file.path()).read_all() catch e { fail BadTable { message: "{e.unquoted()}" } }

  // Replacing the bytes that aren't UTF-8 could give two districts the same name.
  precinct_table.parse(system.decode_file_name(bytes), sent_names, only) catch problem {
    fail BadTable { message: "{file.text()}: {problem.message()}" }
  }
}

fn judge_schemes(plan: Plan, election: Election) -> List<SchemeResult> {
  var results = List<SchemeResult>()
  for scheme, outcome in take runner.run_schemes(plan, election) {
    results.push(SchemeResult { name: plan.schemes[scheme].name(), outcome })
  }

  results
}

fn print_report(request: Request, election: Election, results: [SchemeResult]) {
  candidates = request.plan.candidates
  io.write_stdout(report.render(election, candidates, results, request.sent_names, request.only))
}
