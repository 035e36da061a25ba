import ./syntax

const plant = """
  participant governor width 4
  participant gauge width 4
  participant meter width 4
  field x at 0 size 4 writer governor readers meter
  field y at 4 size 4 writer governor readers governor
  field z at 8 size 4 writer gauge readers governor
  field everyones at 12 size 4 writer governor
  group left fields x y
  group right fields y z
  counter left_seq at 16 size 4 writer governor guards left
  counter right_seq at 20 size 4 writer gauge guards right

  """

fn pinned_by(statement: Str) -> Text {
  block = syntax.parse(plant + statement)
  var names = List<Text>()
  for at, is_pinned in find(block).items {
    if is_pinned { names.push(block.slots[at].name) }
  }

  names.join(" ")
}

test "freezing a reader pins its groups and their counters, but not the groups that overlap those" {
  expect pinned_by("freeze meter") == "x y everyones left_seq"
}

test "freezing a writer pins what it writes, but not the rest of a group that it doesn't read" {
  expect pinned_by("freeze gauge") == "z everyones right_seq"
}
