// Turns what was typed into names, lines and holds.
import matching/holds { Hold, Line, Name, end_of_scene }
import matching/ranges { Range }
import ./new_names { runs_on }

internal type BadOperand =
  | not_a_name(kind: Text)
  | not_a_lone_prop(typed: Text)
  | not_a_last_line(typed: Text)
  | not_an_entry(typed: Text)
  | lines_out_of_order(first: Line, last: Line)
  | named_twice(prop: Name)
  | renamed_to_itself(prop: Name)

// `kind` says what the name is for, such as "take".
internal fn name(kind: Str, typed: Str) -> Name {
  claim if Name.read(typed) is some(spelled) { succeeds and result == spelled } else { fails }

  Name.read(typed) else fail BadOperand.not_a_name(kind)
}

// Reads a prop that's typed without a hold.
internal fn lone_prop(typed: Str) -> Name {
  claim if succeeds { Name.read(typed) == result }

  if typed.has('=') { fail BadOperand.not_a_lone_prop(typed) }
  name("prop", typed)
}

// The operand is this line's number, or `end` for the highest line.
internal spec fn names_line(operand: Str, line: Line) -> Bool {
  if operand.equals_no_case_ascii("end") { line == end_of_scene } else { operand.to_int() == line }
}

internal fn last_line(typed: Str) -> Line {
  claim if succeeds { names_line(typed, result) }

  if typed.equals_no_case_ascii("end") { return end_of_scene }
  if typed.to_int() is some(number) and Line.of(number) is some(line) { return line }
  fail BadOperand.not_a_last_line(typed)
}

internal fn range(first: Line, last: Line) -> Range {
  claim if first <= last {
    succeeds and result.first == first and result.last == last
  } else {
    fails
  }

  if last < first { fail BadOperand.lines_out_of_order(first, last) }
  Range { first, last }
}

// The operand is PROP=HOLD, for this prop and this hold.
internal spec fn says(operand: Str, prop: Name, hold: Hold) -> Bool {
  (typed_prop, typed_hold) = operand.cut('=')
  Name.read(typed_prop) == prop and typed_hold is some(typed) and Hold.read(typed) == hold
}

// Reads operands such as `cup=left`, which have to name different props.
internal fn holds_by_prop(operands: [Text]) -> Map<Name, Hold> {
  claim if succeeds {
    result.size == operands.size
      and every i, each in result.entry_list() { says(operands[i], each.key, each.value) }
  }

  claim if succeeds {
    every each in result.entry_list() { not runs_on(each.value) }
  }

  var found = Map<Name, Hold>()
  for at, operand in operands {
    invariant found.size == at
    invariant every i, each in found.entry_list() { says(operands[i], each.key, each.value) }

    (typed_prop, typed_hold) = operand.cut('=')
    hold = Hold.read(typed_hold else "") else fail BadOperand.not_an_entry(operand)
    new_names.check_no_run_on(operand, hold)
    prop = name("prop", typed_prop)
    if found.has(prop) { fail BadOperand.named_twice(prop) }
    found[prop] = hold
  }

  found
}
