// Turns what was typed into names and holds.
import matching/holds { Hold, Name }

internal data BadOperand { message: Text }

// `kind` says what the name is for, such as "take".
internal fn name(kind: Str, typed: Str) -> Name {
  Name.read(typed)
    else fail BadOperand { message: "a {kind}'s name can't be blank or have control characters" }
}

// Reads operands such as `cup=left`, which have to name different props.
internal fn holds_by_prop(operands: [Text]) -> Map<Name, Hold> {
  var found = Map<Name, Hold>()
  for operand in operands {
    (typed_prop, typed_hold) = operand.cut('=')
    hold = Hold.read(typed_hold else "") else fail BadOperand {
      message: "\"{operand}\" should be PROP=left, PROP=right, PROP=both or PROP=on:SURFACE",
    }

    prop = name("prop", typed_prop)
    if found.has(prop) { fail BadOperand { message: "{prop} is named twice" } }
    found[prop] = hold
  }

  found
}
