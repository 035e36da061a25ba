import ./syntax

// Describes each bundle as its members' offsets, its alignment and whether it has to move.
fn bundles_of(lines: Str) -> List<Text> {
  block = syntax.parse("participant a width 8\nparticipant b width 2\n" + lines)
  pinned = pins.find(block)
  gather(block, pinned, candidates(block, pinned)).map(bundle => {
    members = bundle.members.map(member => "{block.slots[member.slot].name}+{member.offset}")
    "{members.join(" ")} /{bundle.alignment}{if bundle.must_move { " moves" } else { "" }}"
  })
}

const fields = """
  field x at 0 size 1 writer a readers a
  field y at 1 size 2 writer a readers a
  field z at 8 size 1 writer a readers b

  """

test "a lone field is aligned so that one access reaches it" {
  expect bundles_of("field x at 1 size 2 writer a") == ["x+0 /2 moves"]
  expect bundles_of("field x at 2 size 2 writer a") == ["x+0 /2"]
  expect bundles_of("field x at 0 size 3 writer a readers a") == ["x+0 /4"]
}

test "a group's fields are packed without padding, unless it's too wide" {
  expect bundles_of(fields + "group g fields x y") == ["y+0 x+2 /4", "z+0 /1"]
  expect bundles_of(fields + "group g fields x z") == ["x+0 z+1 /2 moves", "y+0 /2"]
  expect bundles_of(fields + "group g fields y z") == ["x+0 /1", "y+0 /2", "z+0 /1"]
}

test "of two groups that overlap, the one with less room is kept together in the other's bundle" {
  expect bundles_of(fields + "group roomy fields y x\ngroup tight fields x z")
    == ["y+0 x+2 z+3 /4 moves"]
}

test "a pinned field is in no bundle, and the rest of its group isn't gathered" {
  expect bundles_of(fields + "group g fields x z\npin x") == ["y+0 /2", "z+0 /1"]
}

test "a counter is aligned for one access only if all who use it could make one" {
  (size, guarded, alignment) =
    each((3, "x", 4), (6, "x", 8), (8, "x", 8), (9, "x", 1), (3, "x z", 1), (6, "z", 2))
  counter = "counter n at 16 size {size} writer a guards {guarded}"
  expect bundles_of(fields + counter).last() == "n+0 /{alignment}"
}
