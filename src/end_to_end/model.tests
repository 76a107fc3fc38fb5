// Compares whole reports with a plain model, which lays out every ballot of every precinct. It
// shares no code with the program, so that one slip can't change both.
import exec { Script }
import sim
import server/scenarios { run_command, write_file }
import ../main { with_tool }
import ./helpers { Percent, Small, cells_in, section }

with scenarios

type Hundredths = Decimal(2)
type Fault = sound | crashes | hangs | miscounts | stops_early | babbles

data ModelPrecinct { size: Small, percent: Percent }

// The scheme rotates the names by `step` from each ballot to the next. One that has a `stride` is
// run by precinct, and also rotates by that from each precinct to the next.
data ModelScheme {
  offset: Small,
  step: Small,
  stride: Small?,
  fault: Fault,
  seconds: Small,
  seconds_again: Small,
}

fn ModelScheme.name(self, number: Int) -> Text {
  if @stride is none { "s{number}" } else { "s{number} (by precinct)" }
}

// The ordinary schemes come first, since one can't follow a by-precinct scheme.
fn arguments_for(schemes: [ModelScheme], order: [Int]) -> Text {
  order
    .sorted_by(i => schemes[i].stride is not none)
    .map(i => "{if schemes[i].stride is none { "" } else { "--by-precinct " }}s{i}")
    .join(" ")
}

const names = ["Ann", "Bo", "Cy"]
const model_race = "-p model.csv -c Ann,Bo,Cy -t 10s"

fn write_model_table(precincts: [ModelPrecinct]) {
  rows = precincts.map(precinct => "{precinct.size},{precinct.percent}%\n")
  write_file("model.csv", "size,turnout\n{rows.join("")}")
}

fn ModelScheme.count(self, at: Int, size: Int, candidate: Int, position: Int) -> Int {
  var count = 0
  for ballot in 0..size {
    if (candidate + @offset + at * (@stride else 0) + ballot * @step) % 3 == position { count += 1 }
  }

  count
}

fn ModelScheme.script(self, precincts: [ModelPrecinct], seconds: Int, piece_size: Int) -> Script {
  in_table = precincts.map(precinct => Int(precinct.size))
  var lines = List<Text>()
  for at, size in if @stride is none { Set.of(in_table).keys().sorted() } else { in_table } {
    for candidate in 0..3 {
      lines.push([0, 1, 2].map(position => "{@count(at, size, candidate, position)}").join(" "))
    }
  }

  // Each fault comes at the very end, when there's most to merge by mistake.
  match @fault {
    :sound | :crashes | :hangs => {}
    :miscounts => lines[lines.size - 1] = "10 0 0"
    :stops_early => lines.truncate(lines.size - 1)
    :babbles => lines.push("done")
  }

  var script = Script { code: if @fault is :crashes { 1 } else { 0 }, steps: [:read_to_end] }
  pieces = "{lines.join("\n")}\n".bytes.chunks(piece_size).map(piece => piece.utf8_lossy())
  for piece in pieces {
    script.steps.push(:sleep(1s * seconds / pieces.size))
    script.steps.push(:stdout(piece))
  }

  if @fault is :hangs { script.steps.push(:sleep(1h)) }
  script
}

fn amounts_in(line: Str) -> List<Int> {
  line.words().filter_map(word => Hundredths.read(word)?.units)
}

// Each candidate's exposure in each precinct, in hundredths of a ballot.
fn ModelScheme.shares(self, precincts: [ModelPrecinct], position: Int) -> List<List<Int>> {
  List.filled_by(precincts.size, at => {
    ModelPrecinct { size, percent } = precincts[at]
    [0, 1, 2].map(candidate => @count(at, size, candidate, position) * percent)
  })
}

fn ModelScheme.column(self, precincts: [ModelPrecinct], position: Int) -> List<Int> {
  shares = @shares(precincts, position)
  [0, 1, 2].map(candidate => shares.sum(row => row[candidate]))
}

fn ModelScheme.gaps(self, precincts: [ModelPrecinct]) -> List<Int> {
  [0, 1, 2].map(position => {
    column = @column(precincts, position).sorted()
    column[2] - column[0]
  })
}

fn holders_text(column: [Int], amount: Int) -> Text {
  holders = [0, 1, 2].filter(candidate => column[candidate] == amount)
  if holders.size == 3 { "all tied" } else { holders.map(candidate => names[candidate]).join(", ") }
}

fn expect_exposures(printed: Str, name: Str, scheme: ModelScheme, precincts: [ModelPrecinct]) {
  lines = section(printed, "Exposure under {name}")
  expect lines.is_empty() == (scheme.fault is not :sound)
  if lines.is_empty() { return }

  total = precincts.sum(precinct => precinct.size * precinct.percent)
  columns = [0, 1, 2].map(position => scheme.column(precincts, position))
  for candidate, candidate_name in names {
    expect lines[1 + candidate].starts_with(candidate_name)
    expect amounts_in(lines[1 + candidate]) == columns.map(column => column[candidate]) + [total]
  }

  expect amounts_in(lines[4]) == [total, total, total]
  expect amounts_in(lines[5]) == scheme.gaps(precincts)
}

fn expect_detail(lines: [Str], scheme: ModelScheme, precincts: [ModelPrecinct]) {
  expect lines.size == precincts.size + 2
  expect cells_in(lines[0]) == ["Line", "Ann", "Bo", "Cy", "Total"]
  for at, row in scheme.shares(precincts, 0) {
    expect amounts_in(lines[1 + at])
      == [100 * (at + 2)] + row + [precincts[at].size * precincts[at].percent]
  }

  first = scheme.column(precincts, 0)
  expect amounts_in(lines[1 + precincts.size]) == first + [first.sum()]
}

fn expect_comparison(line: Str, name: Str, scheme: ModelScheme, precincts: [ModelPrecinct]) {
  cells = cells_in(line)
  first = scheme.column(precincts, 0)
  expect cells[..3]
    == [name, holders_text(first, first.sorted()[2]), holders_text(first, first.sorted()[0])]

  gaps = scheme.gaps(precincts)
  expect amounts_in(line) == [gaps[0], gaps.sorted()[2]]

  share = if gaps[0] == 0 { 0 } else { (gaps[0] * 10_000).ceil_div(first.sum()) }
  expect Hundredths.read(cells[4].trim_suffix("%"))?.units == share
}

// The schemes are named s0, s1 and so on.
fn expect_model(
  printed: Str,
  schemes: [ModelScheme],
  precincts: [ModelPrecinct],
  has_detail: Bool,
) {
  var sound = List<Int>(), excluded = List<Text>()
  for i, scheme in schemes {
    expect_exposures(printed, scheme.name(i), scheme, precincts)
    detail = section(printed, "First position in each precinct under {scheme.name(i)}")
    if has_detail and scheme.fault is :sound {
      expect_detail(detail, scheme, precincts)
    } else {
      expect detail.is_empty()
    }

    if scheme.fault is :sound { sound.push(i) } else { excluded.push(scheme.name(i)) }
  }

  expect section(printed, "Excluded").map(line => cells_in(line)[0]) == excluded

  ranked = sound.sorted_by(i => {
    gaps = schemes[i].gaps(precincts)
    (gaps[0], gaps.sorted()[2], i)
  })

  lines = section(printed, "Spread in first position, fairest scheme first")
  expect lines.size == if ranked.is_empty() { 0 } else { 1 + ranked.size }
  for place, i in ranked {
    expect_comparison(lines[1 + place], schemes[i].name(i), schemes[i], precincts)
  }
}

test "the report matches the model, whatever order the schemes start and finish in" (
  first: ModelPrecinct,
  others: List<ModelPrecinct>,
  schemes: [ModelScheme; 3],
  jobs_again: Small,
  piece_size_again: Small,
  has_detail: Bool,
) {
  precincts = [first] + others.first_items(8)
  options = "{model_race}{if has_detail { " --detail" } else { "" }}"
  with_tool(() => {
    write_model_table(precincts)
    for i, scheme in schemes {
      Exec.register_once("./s{i}", scheme.script(precincts, scheme.seconds, piece_size: 6))
    }

    ran = run_command("{options} -j 3 {arguments_for(schemes, [0, 1, 2])}")
    expect_model(ran.stdout, schemes, precincts, has_detail)
    expect ran.exit_code == if schemes.all(scheme => scheme.fault is :sound) { 0 } else { 1 }

    for i, scheme in schemes {
      Exec.register_once(
        "./s{i}",
        scheme.script(precincts, scheme.seconds_again, 1 + piece_size_again),
      )
    }

    again = run_command("{options} -j {1 + jobs_again} {arguments_for(schemes, [2, 0, 1])}")
    expect again.stdout == ran.stdout
  })
}

test "three sound schemes are ranked as in the model, in any order on the command line" (
  precincts: [ModelPrecinct; 2],
  rotations: [(Small, Small, Small?); 3],
) {
  schemes = rotations.map(((offset, step, stride)) => {
    ModelScheme { offset, step, stride, fault: :sound, seconds: 0, seconds_again: 0 }
  })

  with_tool(() => {
    write_model_table(precincts)
    for i, scheme in schemes { Exec.register("./s{i}", scheme.script(precincts, 0, 1000)) }
    order = sim.one_of([[0, 1, 2], [2, 1, 0], [1, 2, 0]])
    ran = run_command("{model_race} {arguments_for(schemes, order)}")
    expect_model(ran.stdout, schemes, precincts, has_detail: false)
  })
}

test "a scheme that looks only at sizes has the same exposures and detail either way" (
  precincts: [ModelPrecinct; 6],
  offset: Small,
  step: Small,
) {
  ordinary = ModelScheme { offset, step, stride: none, fault: :sound, seconds: 0, seconds_again: 0 }
  with_tool(() => {
    write_model_table(precincts)
    Exec.register_once("./s", ordinary.script(precincts, 0, 1000))
    Exec.register_once("./s", ModelScheme { ..ordinary, stride: 0 }.script(precincts, 0, 1000))
    ran = run_command("{model_race} --detail s --by-precinct s")
    for heading in ["Exposure under s", "First position in each precinct under s"] {
      lines = section(ran.stdout, heading)
      expect not lines.is_empty() and lines == section(ran.stdout, "{heading} (by precinct)")
    }
  })
}

const wards = ["North", "north", "1", "01"]

type Ward = Int where 0 <= it <= 3

test "a selection has the report of a table that's cut down by hand, and one line more" (
  rows: [(Ward, ModelPrecinct); 6],
  named_rows: [Small; 2],
  schemes: [ModelScheme; 2],
) {
  values = named_rows.map(at => wards[rows[at % rows.size].0])
  kept = rows.filter(row => values.has(wards[row.0])).map(row => row.1)
  lines = rows.map(((ward, precinct)) => "{precinct.size}, {wards[ward]} ,{precinct.percent}%\n")
  with_tool(() => {
    for i, scheme in schemes { Exec.register("./s{i}", scheme.script(kept, 0, 1000)) }
    arguments = "{model_race} {arguments_for(schemes, [0, 1])}"
    write_model_table(kept)
    by_hand = run_command(arguments)

    write_file("model.csv", "size,ward,turnout\n{lines.join("")}")
    ran = run_command("--only ward={values.join(",")} {arguments}")
    expect_model(ran.stdout, schemes, kept, has_detail: false)
    expect ran.exit_code == by_hand.exit_code
    for i in 0..2 { expect Exec.stdin_of(2 + i) == Exec.stdin_of(i) }

    // A reason may name a line, which is different in the two tables.
    expected = by_hand.stdout.lines()
    printed = ran.stdout.lines()
    expect printed[1] == "Only where ward is {values[0]} or {values[1]}"
    expect printed.size == expected.size + 1
    for at, line in expected {
      expect without_line_number(printed[if at == 0 { 0 } else { at + 1 }])
        == without_line_number(line)
    }
  })
}

fn without_line_number(line: Str) -> Text {
  (before, some(rest)) = line.cut_text("the precinct on line ") else return line
  "{before}{rest.cut(' ').1 else ""}"
}
