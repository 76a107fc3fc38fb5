// Which command lines are refused, and which refusal comes first.
import server/scenarios { CommandResult, run_command, write_file }
import ../main { with_tool }
import ./helpers { cells_in, expect_refusal, printing, race, section, sound_counts }

with scenarios

test "options that can't be used are refused before any scheme starts" {
  with_tool(() => {
    cases = [
      ("-p precincts.csv -c Ann,,Bo -t 1s a", "a candidate's name is blank"),
      ("-p precincts.csv -c Ann,ann -t 1s a", "two candidates are named ann"),
      ("-p precincts.csv -c Ann,Bo -t 0s a", "must be more than 0s"),
      ("-p precincts.csv -c Ann,Bo a", "--time-limit"),
      ("{race} -j 0 a", "-j"),
      (race, "SCHEME"),
      ("{race} --send name", "SCHEME"),
    ]

    for (arguments, message) in cases { expect_refusal(arguments, message) }
  })
}

test "an option that's given twice is refused, and neither value is dropped" {
  with_tool(() => {
    write_file("north.csv", "size,turnout\n7,1\n")
    repeat = each(
      "-p north.csv",
      "-c Cy",
      "-t 1s",
      "-j 1 -j 2",
      "--send name --send size",
      "--detail --detail",
    )
    expect_refusal("{repeat} {race} a", "was given twice")
  })
}

test "a repeated --detail is named, and a scheme of that name isn't taken for one" {
  with_tool(() => {
    Exec.register("./--detail", printing(sound_counts))
    expect_refusal("--detail {race} a --detail", "--detail was given twice")
    expect run_command("--detail {race} -- --detail").exit_code == 0
  })
}

test "a scheme straight after the value of --by-precinct is refused" {
  with_tool(() => {
    for path in ["./a", "./b"] { Exec.register(path, printing("")) }
    cases = [
      ("--by-precinct=a b", "b"),
      ("--send name --detail --by-precinct a a", "a"),
      ("--by-precinct fewest.sh next.sh third.sh", "next.sh"),
    ]

    for (arguments, stray) in cases {
      expect_refusal(
        "{race} {arguments}",
        "--by-precinct takes one scheme, but {stray} comes straight after its value. "
          + "Repeat the option, or put ordinary schemes first",
      )
    }
  })
}

type Argument = ordinary | by_precinct | by_precinct_joined | other_option

const other_options = ["--detail", "-j 2", "--send=name", "--only size=10"]

test "a command line is refused if a scheme's kind is in doubt, and otherwise each has its own" (
  arguments: [Argument; 4],
  operands: [Bool; 3],
) {
  var words = List<Text>(), expected = Set<Text>(), doubtful = List<Text>()
  for at, argument in arguments {
    scheme = "s{at}"
    words.push(match argument {
      :ordinary => scheme
      :by_precinct => "--by-precinct {scheme}"
      :by_precinct_joined => "--by-precinct={scheme}"
      :other_option => other_options[at]
    })

    if argument is :by_precinct | :by_precinct_joined { expected.add("{scheme} (by precinct)") }
    if argument is :ordinary {
      expected.add(scheme)
      if at > 0 and arguments[at - 1] is :by_precinct | :by_precinct_joined {
        doubtful.push(scheme)
      }
    }
  }

  // After `--`, even the option's own name is an ordinary scheme.
  for at, scheme in ["--by-precinct", "--by-precinct=x", "last"] {
    if not operands[at] { continue }
    if not words.has("--") { words.push("--") }
    words.push(scheme)
    expected.add(scheme)
  }

  with_tool(() => {
    Exec.only_scripts = true
    command_line = "{race} first {words.join(" ")}"
    if doubtful.first() is some(stray) {
      expect_refusal(command_line, stray)
    } else {
      // None of the files exists, so the report lists them all.
      ran = run_command(command_line)
      expect Set.of(section(ran.stdout, "Excluded").map(line => cells_in(line)[0]))
        == expected.union(Set.of(["first"]))
    }
  })
}

test "of several mistakes in the options and the table's headings, the first is refused" {
  with_tool(() => {
    write_file("sizes.csv", "\nsize,turnout,Size\n10,0.5,10\n")
    write_file("bare.csv", "turnout,turnout\n")
    write_file("p.csv", "size,turnout,ward,Ward\nmany,1,A,A\n")
    cases = [
      ("-p no.csv -c A,a --detail --detail -j 1 -j 1 a", "--jobs was given twice (see --help)"),
      (
        "-p no.csv -c A,a --detail --by-precinct a b --detail",
        "--detail was given twice (see --help)",
      ),
      (
        "-p no.csv -c A,a --by-precinct a b",
        "--by-precinct takes one scheme, but b comes straight after its value. "
          + "Repeat the option, or put ordinary schemes first (see --help)",
      ),
      ("-p no.csv -c A,a, --only x a", "two candidates are named a"),
      ("-p no.csv -c A --only x= --send , a", "a value in --only is blank"),
      ("-p no.csv -c A --send , a", "no.csv: no such file or folder"),
      ("-p sizes.csv -c A --send , a", "sizes.csv: line 2: two columns have the same name"),
      ("-p bare.csv -c A --send , a", "bare.csv: the first line names no column \"size\""),
      ("-p p.csv -c A --send x,turnout a", "p.csv: the first line names no column \"x\""),
      ("-p p.csv -c A --send ,x --only turnout=1 a", "p.csv: a name in --send is blank"),
      (
        "-p p.csv -c A --only WARD=B a",
        "p.csv: the first line names more than one column \"WARD\"",
      ),
    ]

    for (arguments, message) in cases {
      expect run_command("-t 1s {arguments}")
        == CommandResult { exit_code: 2, stderr: "rotation: {message}\n" }
    }
  })
}
