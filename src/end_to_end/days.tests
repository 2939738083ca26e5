// Generated days of work, on which the tool has to print what src/model.tests does.
import random
import server/scenarios { power_loss, run_command }
import ../main { with_tool }
import ../model { Coverage, Edit, Model, Verb }

// Some of these names begin with others, so that a mix-up shows.
table FewScenes | text: Str {
  twelve        | "12"
  twelve_a      | "12a"
}

pub table FewTakes | text: Str {
  one              | "1"
  two              | "2"
  ten              | "10"
  pickup           | "10 pickup"
}

pub table FewLines | number: Int {
  one              | 1
  two              | 2
  three            | 3
  ten              | 10
}

pub table FewHolds | text: Str {
  left             | "left"
  bar              | "on:bar"
  both             | "both"
  right            | "right"
  bar_stool        | "on:bar stool"
}

type Prop = key | cup | hat | bag | cupcake
type Operands = List<(Prop, FewHolds)> where 1 <= it.size <= 5

data Step {
  verb: Verb,
  scene: FewScenes,
  in_take: FewTakes,
  line: FewLines,
  operands: Operands,
  shot: (FewLines, FewLines?)?,  // a range to give the take next
  rename: (Prop, Prop)?,         // a prop to rename after that, and its new name
  other_take: FewTakes,          // to compare with afterward, and find a route to
  route_length: FewLines,
  loses_power: Bool,
}

type Steps = List<Step> where it.size <= 20

// Runs a command, typed in capitals after its verb, and expects these rows, or else a refusal.
fn expect_rows(verb: Str, operands: [Text], expected: List<Text>?) {
  typed = operands.map(operand => "'{operand.upper_ascii()}'").join(" ")
  outcome = run_command("shoot {verb} {typed}")
  rows = outcome.stdout.lines().map(row => row.words().list().join(" "))
  exit_code = if expected is none { 1 } else { 0 }
  expect (verb, typed, Int(outcome.exit_code), rows) == (verb, typed, exit_code, expected else [])
}

fn check_shot(edit record: Model, scene: Text, take_name: Text, range: Coverage) {
  if range.last is some(last) and last < range.first {
    expect run_command("shoot shot {scene} '{take_name}' {range.first} {last}").exit_code == 2
    return
  }

  operands: List<Text> = [scene, take_name, "{range.first}", range.last.map(n => "{n}") else "end"]
  expect_rows("shot", operands, record.shoot(scene, take_name, range))
}

fn check_rename(edit record: Model, scene: Text, from: Text, to: Text) {
  if from == to {
    expect run_command("shoot rename {scene} {from} {to}").exit_code == 2
    return
  }

  expect_rows("rename", [scene, from, to], record.rename(scene, from, to))
}

// Takes the step in the tool and in the model, and then compares two takes and routes between them.
fn check_step(edit record: Model, step: Step) {
  (scene, take_name, other) = (step.scene.text, step.in_take.text, step.other_take.text)
  var holds = Map
    .of(step.operands, ((prop, hold)) => (Text(prop.name), Text(hold.text)))
    .map((prop, hold) => (prop, hold))
  if step.verb is :retract { holds.truncate(1) }

  var operands: List<Text> = [scene, take_name, "{step.line.number}"]
  for (prop, hold) in holds {
    operands.push(if step.verb is :retract { prop } else { "{prop}={hold}" })
  }

  command = Edit { verb: step.verb, scene, take_name, line: step.line.number, holds }
  expect_rows(step.verb.name, operands, record.write(command))
  if step.shot is some((first, last)) {
    check_shot(edit record, scene, take_name, Coverage { first: first.number, last: last?.number })
  }

  if step.rename is some((from, to)) { check_rename(edit record, scene, from.name, to.name) }
  if step.loses_power { power_loss() }
  expect_rows("compare", [scene, take_name, other], record.compare(scene, take_name, other))

  (first, last) = (step.line.number, step.line.number + step.route_length.number - 1)
  expect_rows(
    "route",
    [scene, take_name, "{first}", other, "{last}"],
    record.route(scene, take_name, first, other, last),
  )
}

fn check_entries(record: Model) {
  for scene in FewScenes.all {
    expect_rows("show", [scene.text], record.show(scene.text, none))
    for take_name in FewTakes.all {
      expect_rows("show", [scene.text, take_name.text], record.show(scene.text, take_name.text))
    }
  }
}

test "the record agrees with a model, through any power cuts between commands" (steps: Steps)
    with scenarios {
  with_tool(() => {
    var record = Model {}
    for step in steps { check_step(edit record, step) }
    check_entries(record)
  })
}

// Draws a step that uses only the first few props and holds.
fn draw_step(edit rng: random.Rng, props: Int, holds: Int) -> Step {
  Step {
    verb: :log,
    scene: FewScenes.all[rng.below(2)],
    in_take: FewTakes.all[rng.below(4)],
    line: FewLines.all[rng.below(4)],
    operands: List.filled_by(1 + rng.below(5), _ => {
      (Prop.all[rng.below(props)], FewHolds.all[rng.below(holds)])
    }),
    shot: none,
    rename: none,
    other_take: FewTakes.all[rng.below(4)],
    route_length: FewLines.all[rng.below(4)],
    loses_power: rng.below(4) == 0,
  }
}

// Generated steps seldom correct an entry that's there, or fill two takes enough for them to match.
// So here half of the steps go back to an earlier one, and some days have very few props. On half
// of the days, takes are given ranges, and on half, props are renamed.
test "a day of logging and correcting agrees with the model" (seed: u64) with scenarios {
  set_time_limit(120s)
  with_tool(() => {
    var rng = random.new(seed), record = Model {}, earlier = List<Step>()
    (props, holds) = (1 + rng.below(5), 2 + rng.below(4))
    (has_ranges, has_renames) = (rng.below(2) == 0, rng.below(2) == 0)
    for _ in 0..40 {
      var step = draw_step(edit rng, props, holds)
      if rng.below(2) == 0 and rng.choice(earlier) is some(logged) {
        step = Step {
          ..logged,
          verb: Verb.all[rng.below(3)],
          operands: logged.operands.map(((prop, _)) => (prop, FewHolds.all[rng.below(holds)])),
          other_take: step.other_take,
        }
      }

      earlier.push(step)
      if has_ranges and rng.below(3) == 0 {
        step.shot = (FewLines.all[rng.below(3)], FewLines.all.get(rng.below(5)))
      }

      if has_renames and rng.below(4) == 0 {
        step.rename = (Prop.all[rng.below(props)], Prop.all[rng.below(5)])
      }

      check_step(edit record, step)
    }

    check_entries(record)
  })
}
