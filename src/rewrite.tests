import random
import ./hazards
import ./model
import ./plan
import ./samples
import ./syntax

fn fixed(text: Str) -> Text {
  block = syntax.parse(text)
  apply(text, block, plan.propose(block))
}

test "the new file reads back as the proposal" {
  for seed in 0..2000 {
    text = samples.draw(seed).text
    expect syntax.parse(fixed(text)) == plan.propose(syntax.parse(text))
  }
}

// Gives a field other bytes, as an engineer would in an editor.
fn with_field_at(text: Str, name: Str, offset: Int, size: Int) -> Text {
  text.lines()
    .map(line => {
      words = line.words().list()
      if words is not ["field", _, ..] or words[1] != name { return "{line}" }
      "field {name} at {offset} size {size} {words[6..].join(" ")}"
    })
    .join("\n")
}

test "after any field of a printed file is edited, each torn read of a frozen controller is found" {
  set_time_limit(120s)
  var newly_guarded = 0
  for seed in 0..20_000 {
    sample = samples.draw_constrained(seed)
    frozen = sample.block.participants.filter(who => who.is_frozen).map(who => who.name)
    if frozen.is_empty() { continue }
    proposal = plan.propose(sample.block, share: seed % 2 == 0) catch _ { continue }
    if proposal.slots.size == sample.block.slots.size { continue }
    printed = apply(sample.text, sample.block, proposal)
    for id: SlotId, field in sample.block.slots {
      if samples.is_counter(sample.block, id) { continue }
      edited = syntax.parse(with_field_at(printed, field.name, 1024 - seed % 3, 1 + seed % 5))
      found = hazards.reported_tears(edited).filter(((_, reader)) => frozen.has(reader))

      // A frozen controller uses the counters that it did before fix ran, whatever the file says.
      real = Layout { ..edited, values: sample.block.values }
      expected = model.torn_reads(real).keys().filter(((_, reader)) => frozen.has(reader))
      expect (seed, field.name, found) == (seed, field.name, expected)
      newly_guarded += edited.values.count(
        value => expected.any(((name, _)) => name == value.name) and not real.values.has(value)
      )
    }
  }

  expect newly_guarded > 20
}

const invisible: List<Str> = [
  "\u{feff}",
  " ",
  "\t",
  "\n",
  "\r",
  "\u{b}",
  "\u{c}",
  "\u{85}",
  "\u{a0}",
  "\u{200b}",
  "\u{2028}",
]

test "a file with invisible characters is refused, or the new one reads back as the proposal" {
  var accepted = 0
  for seed in 0..5000 {
    var rng = random.new(seed), text = samples.draw(seed).text
    at = [0, text.size, rng.below(text.size)][rng.below(3)]
    text.insert(at, invisible[rng.below(invisible.size)].repeat(rng.between(1, 3)))
    block = syntax.parse(text) catch _ { continue }
    expect (seed, syntax.parse(fixed(text))) == (seed, plan.propose(block))
    accepted += 1
  }

  expect accepted > 1000
}

test "only the offset changes, and it keeps its base" {
  before = "\u{feff} field\tat  at 0x0003 size 2 writer a # at 3\n# field at at 3\nparticipant a width 4\nparticipant b width 4"
  expect fixed(before) == before.replace("0x0003", "0x0000")
}

test "a counter goes on a line of its own, with the file's line ending" {
  before = "participant a width 4\r\nfield x at 0 size 8 writer a # no newline"
  expect fixed(before) == before + "\r\ncounter x_seq at 8 size 4 writer a guards x\r\n"
}

test "a new counter's line lists all that it guards, with the groups first" {
  before = """
    participant a width 2
    field x at 0 size 4 writer a
    field y at 4 size 4 writer a
    field z at 8 size 4 writer a
    group g fields z

    """

  counters = """
    counter n at 14 size 2 writer a guards g y
    counter m at 12 size 2 writer a guards x

    """

  proposal = syntax.parse(before + counters.replace("g y", "y g"))
  expect apply(before, syntax.parse(before), proposal) == before + counters
}

test "each frozen reader is exempted from just the new counters of what it reads, in their order" {
  before = """
    participant gov width 4
    participant scada width 2
    participant meter width 4
    participant logger width 4
    participant idle width 4
    field speed at 0 size 4 writer gov readers scada logger
    field power at 4 size 4 writer gov readers scada logger meter
    field gate at 8 size 4 writer gov readers scada
    field head at 12 size 4 writer gov
    counter head_seq at 16 size 2 writer gov guards head
    freeze idle logger meter
    exempt logger from head_seq

    """

  expect fixed(before) == before + """
    counter speed_seq at 18 size 2 writer gov guards speed
    counter power_seq at 20 size 2 writer gov guards power
    counter gate_seq at 22 size 2 writer gov guards gate
    exempt meter from power_seq
    exempt logger from speed_seq power_seq

    """

  block = syntax.parse(before)
  expect apply(before, block, plan.propose(block, share: true)) == before + """
    counter gov_seq at 18 size 2 writer gov guards speed power gate
    exempt meter from gov_seq
    exempt logger from gov_seq

    """
}

test "the word after the offset stays in its column" {
  moved = Map<Text, Int>.of_pairs([("x", 12)])
  expect with_new_offset("field x at 5   size", moved) == "field x at 12  size"
  expect with_new_offset("field x at 100 size", moved) == "field x at 12  size"
  expect with_new_offset("field x at 5 size", moved) == "field x at 12 size"
  expect with_new_offset("field x at 5\tsize", moved) == "field x at 12\tsize"
}

test "a field on the first line moves, though the file has two byte-order marks" {
  before = "\u{feff}\u{feff}field tripped at 1 size 1 writer relay\n" + """
    field mode at 0 size 1 writer governor
    participant governor width 4
    participant relay width 1
    """

  expect fixed(before) == before.replace("at 1", "at 4")
}
