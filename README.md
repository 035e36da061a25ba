# torn
`torn` is a command for engineers whose controllers share status through one block of memory, but
read and write it in different word sizes. Such a block can have two kinds of hazard. In a *torn
read*, a controller gets some old and some new bytes of one value. In a *lost update*, a controller
rewrites a whole word to change its own field, and undoes what a neighbor has just written there.

You describe the block in a layout file. `torn check` finds the hazards, and shows the accesses that
cause each one. `torn fix` proposes a layout that has none, by moving fields and by guarding values
with counters.

## Checking and fixing a layout
Run these commands from the top of the project. The first builds the program.

    stet build -o tmp/torn

The file examples/station.layout describes three controllers and their six fields. Offsets, sizes and
widths are in bytes, and the two levels are a group because they have to be seen together.

    # The status block of one pump-turbine at a pumped storage station.
    block 64

    participant governor width 4
    participant gauge    read 4 write 2
    participant relay    width 1

    field speed       at 0  size 4 writer governor readers gauge
    field mode        at 4  size 1 writer governor
    field tripped     at 5  size 1 writer relay               # 1 after a trip
    field upper_level at 8  size 2 writer gauge readers governor
    field lower_level at 10 size 2 writer gauge readers governor
    field gate        at 15 size 2 writer governor readers gauge

    group head fields upper_level lower_level

Check it:

    tmp/torn check examples/station.layout

It has three hazards, so `check` prints them and exits with 1.

    Torn read: governor can get old and new bytes of head together.
      It ends up with the old byte 11 (lower_level) and the new byte 8 (upper_level).
                                          byte 8 (upper_level)  byte 11 (lower_level)
        1.  gauge     writes bytes 8-9    now new
        2.  governor  reads bytes 8-11    gets new              gets old
        3.  gauge     writes bytes 10-11                        now new

    Torn read: gauge can get old and new bytes of gate together.
      It ends up with the old byte 16 (gate) and the new byte 15 (gate).
                                                       byte 15 (gate)  byte 16 (gate)
        1.  governor  writes bytes 12-15               now new
        2.  gauge     reads bytes 12-19 in 2 accesses  gets new        gets old
        3.  governor  writes bytes 16-19                               now new

    Lost update: governor can undo relay's update to tripped.
      It rewrites 4 bytes at a time to change mode.
                                             byte 5 (tripped)
        1.  governor  reads bytes 4-7        gets old
        2.  relay     writes byte 5          now new
        3.  governor  writes back bytes 4-7  old again

    3 hazards. Run `torn fix` for a proposal.

Now ask for a proposal. Send it to a new file, and never to the one that's being read.

    tmp/torn fix examples/station.layout > tmp/fixed.layout

`fix` lists its changes on standard error.

    Move tripped from byte 5 to byte 12.
    Move gate from bytes 15-16 to bytes 6-7.
    Guard head with head_seq at bytes 14-15, which repeats after 32,768 updates.
    A writer adds 1 to its counter before an update, and 1 after it. A reader reads
    the counters, the fields and the counters again, and starts over unless each
    counter was even and unchanged. It has to finish before a counter can repeat.
    The new layout takes 16 bytes.

tmp/fixed.layout is your own file, with two new offsets and a counter.

    # The status block of one pump-turbine at a pumped storage station.
    block 64

    participant governor width 4
    participant gauge    read 4 write 2
    participant relay    width 1

    field speed       at 0  size 4 writer governor readers gauge
    field mode        at 4  size 1 writer governor
    field tripped     at 12 size 1 writer relay               # 1 after a trip
    field upper_level at 8  size 2 writer gauge readers governor
    field lower_level at 10 size 2 writer gauge readers governor
    field gate        at 6  size 2 writer governor readers gauge

    group head fields upper_level lower_level
    counter head_seq at 14 size 2 writer gauge guards head

Check that one too:

    tmp/torn check tmp/fixed.layout

It passes, as long as you program the controllers to use the counter.

    No hazards, if the counters are used as follows.
    A writer adds 1 to its counter before an update, and 1 after it. A reader reads
    the counters, the fields and the counters again, and starts over unless each
    counter was even and unchanged. It has to finish before a counter can repeat.
    head_seq repeats after 32,768 updates.

`fix` first tries a layout that leaves fields where they are if it can. If that doesn't fit the
block, it packs everything that isn't pinned anew. Its search isn't exhaustive, so it may refuse a
tight block that a person could pack.

Both commands take `-` in place of a file to read standard input, and both use these exit codes.

| Exit code | Meaning |
|-|-|
| 0 | `check` found no hazard, or `fix` printed a layout |
| 1 | `check` found a hazard, or `fix` found no layout that fits the block, the pins and the frozen controllers |
| 2 | The command line or the file is wrong |
| 3 | The output couldn't be written |

## The layout file
Statements go one to a line, in any order, and `#` starts a comment. Lines end with LF or CR LF.
Numbers are in bytes, up to 2^32, in decimal or with `0x`. A *unit* is the bytes that one access
reaches, and a *value* is a group, or a field that's in no group.

| Statement | Meaning |
|-|-|
| `block 64` | The block's size. Without it, the layout may grow. |
| `participant relay width 1` | A controller, and the width of its accesses: a power of two. |
| `participant gauge read 4 write 2` | One whose reads and writes differ. |
| `field speed at 0 size 4 writer governor` | A field. Everyone reads it, unless the line ends with `readers NAME...`. |
| `group head fields upper lower` | Fields that must be seen together. Whoever reads one is taken to read all. |
| `counter head_seq at 14 size 2 writer gauge guards head` | A counter for one writer's part of one or more groups, or fields that are in no group. |
| `pin trip head` | Fields and counters that stay at their offsets. A group's name pins its fields, but not its counters. |
| `reserve at 20 size 4` | Bytes that no field or counter may occupy. Nobody changes them, so rewriting them is no hazard. |
| `freeze relay meter` | Controllers that can't be reprogrammed. All that they write or read is pinned, with the counters of what they read. They use the counters in the file that they aren't exempt from, but no new ones. |
| `exempt meter from speed_seq power_seq` | A frozen controller, and counters that it doesn't check. Its reads are judged as if they guarded nothing. Pins and limits aren't affected. |

The last four may be repeated, and reservations may overlap. A file has to list at least one field.
Its fields and counters can't overlap, and its block has to be a whole number of every participant's
units.

## How long a counter lasts
A counter repeats in the end, so it has a *limit*, and a read has to overlap fewer updates than that.
When `check` finds no hazard, it ends with each counter's limit, in the file's order.

    flow_seq repeats after 32,768 updates.
    energy_seq takes several accesses, so it may seem to repeat after 128 updates.

A counter is cut into pieces at the edges of its writer's write units, and of the read units of each
other participant that reads anything that it guards. If the shortest piece has n bytes, the limit is
2^(8n-1), so a 4-byte counter that's read a byte at a time lasts only 128 updates. If n is over 4,
the limit is written as "more than 2,147,483,648".

When `fix` prints a layout, it ends its standard error with the same lines for the counters that are
in several pieces there, even if nothing changed. A repeat is no hazard, so a low limit changes no
exit code and no proposal.

## Pins, reservations and frozen controllers
Pins, reservations and freezes don't change what `check` prints of a valid file. `fix` works around
them: it moves a pinned field's neighbor instead, and guards a pinned value that it would have moved.
If it can't, it prints no layout and lists every reason, with the kinds in this order:

    torn: governor can undo pinned trip when it changes pinned mode
    torn: trip_time needs a counter that frozen relay can't keep
    torn: gate needs a counter that frozen meter can't check

The first comes once for each victim and writer, with that writer's lowest pinned field or counter
that does the harm. The second comes for each value that `fix` would otherwise guard with a frozen
writer's counter, even with `--share`, and even if it's a too-wide value with no hazard. The third
comes for each torn read that `check` reports for a frozen reader.

`fix` doesn't look for another way before it says that a frozen writer of a group needs a counter.
If the group has several writers, you can sometimes do without, by guarding only the others or by
moving their fields differently. Packing anew may happen on such a layout, but `fix` only tries that
if its first layout doesn't fit. So it can give this reason for a larger block, where it prints a
layout for a smaller one.

A value may get a new counter though a frozen controller reads it, if that controller's reads are
whole without it. After the new counters, `fix` then prints one `exempt` line for each such
controller, in the participants' order, so that you're told if a later edit lets it get the value
torn. The line lists just the new counters of what that controller reads, in their order. If you give
it something new to read, you have to exempt it from that value's counters yourself.

## Sharing counters
`fix` gives each value that it guards a counter of its own. `torn fix --share FILE` merges each
writer's new counters of the same size, and it's then the merged layout that has to fit the block.
`check` refuses the option.

    counter governor_seq at 12 size 2 writer governor guards gate speed power

A merged counter lists its groups and then its lone fields. It has the size of those that it
replaces, and takes the first one's turn, both for the lowest free bytes and for its line. An update
of any of its values makes a reader of the others start over. The counters in your file guard just
what they did.

A merged counter is named WRITER_seq, and one that's merged with no other is named as usual. A name
that's taken gets a number. New counters are named in the order of their lines, so of two that want
one name, the later gets the number. Those that are replaced take no names.

If `--share` finds no layout and plain `fix` does, you get that one, and standard error begins with
"No layout with merged counters was found, so none are merged." If neither does, the message is about
the merged layout.

## Known limits
- A merged counter's limit counts the updates of all of its values, which the output doesn't say.
- `fix` exits with 0 even if its standard error, with the list of changes, is lost.
- A file has no end marker, so one that's cut short may be read as a smaller layout.
- `torn fix FILE > FILE` loses the file, because the shell empties it before it's read.
- `fix` is slow with thousands of field sizes. With 100,000 fields of 1 to 4,096 bytes, it took 14
  seconds.

With 100,000 fields of a few sizes and 8 participants, either command takes up to 3 seconds and 250
MB. With 64 participants and 101 different field sizes, `fix` takes about 6 seconds, or up to a
minute if it also has to step over 100,000 separate reservations. Where groups are nested and the
outer ones need counters, it lays the block out several times over, which took 4 seconds with groups
three deep.

## What it assumes of the controllers
- An access is atomic, starts at a multiple of its width, and takes effect in program order.
- To change part of a unit, a writer reads the whole unit and writes it back.
- A writer updates all of its fields in a group at once, and writes each unit once to do so.
- A writer adds 1 to its counter before it changes any field that the counter guards, even as part
  of another group, and 1 afterward. A reader reads the counters, the fields and the counters again,
  and starts over unless each counter was even and unchanged.
- A read overlaps fewer updates than each counter's limit. Every update that adds to the counter
  counts toward that, even one of another group or field.
- A counter's lowest byte is its first or its last. The accesses to it may come in any order.

## What is proved, and what is only tested
The proofs have these limits:
- They start from the layout as it was read. Reading your file, with who reads what and what each
  `pin` and `exempt` names, is only tested. So is the wording of examples, changes, limits and
  reasons.
- They take it as given that a counter keeps its writer's fields from being torn. That's only tested.
- They take every reader to use each counter that it isn't exempt from. If you give a frozen
  controller something new to read, as by adding one of its fields to a guarded group, you have to
  exempt it from that value's counters yourself.
- They don't say that `fix` finds a layout, that a refusal for want of room is right, or that it
  moves and guards no more than it has to. Nor do they rule out that the program stops with an error.

src/rules.stet, src/examples.stet, src/counters.stet and src/refusals.stet state what the proofs mean
by a hazard, a pin, an example, a piece and a true reason.

### Proved
These statements are proved for every layout, with or without `--share`.
- No hazard is missed. `check` finds each value that a reader can get torn, and each field or counter
  whose update another participant can undo.
- `check` says "No hazards", and exits with 0, exactly when there's none.
- A proposal keeps the block's size, the participants, the pins and reservations, every field and
  counter with its name, size and writer, and every group with its fields, readers and counters. A
  counter that's in the file guards just what it did, and the same controllers are exempt from it.
- If moving hasn't made a value safe from tearing, the proposal has a counter for each of its
  writers.
- A counter that `fix` adds takes a single write, and a single read for each other participant that
  reads anything that it guards.
- Each counter's shortest piece, which sets its limit, is measured correctly. Turning that size into
  the printed limit, and that the limit is safe, are only tested.
- A file whose fields or counters overlap, or are on reserved bytes, is refused.
- A proposal gives a frozen writer no new counter, and a frozen reader needs none that it adds. Each
  frozen reader is exempt from the new counters of what it reads.
- `fix --share` only refuses a file after plain `fix` has been tried on it, and found no layout.
- When `fix` says that a writer can undo something pinned, both things that it names are pinned, and
  changing the one rewrites bytes of the other, which has a different writer.
- When `fix` says that a reader can't check a counter, that reader is frozen and can get the value
  torn.
- When `fix` says that a writer can't keep a counter, that writer is frozen. It isn't proved that the
  value needs one, and a group with several writers sometimes doesn't, as explained above.

### Checked on every run
The program checks these before it prints anything. It's proved that no result skips the checks, and
that they let no bad one through. A result that failed one would stop the program.
- Each hazard's accesses are ones that the participants can make, and do the harm that's reported. In
  a torn read, the reader reads the whole value once, and each writer makes one whole update. In a
  lost update, the rewriter has something of its own to change in the unit.
- A proposal never has different writers' fields or counters in a unit that either rewrites whole.
- In a proposal, a group or field too wide for a single access has a counter for each of its writers.
- A proposal has no hazard.
- A proposal's fields and counters don't overlap, are off reserved bytes, and end inside the block.
- A proposal moves nothing that's pinned. It's proved from this that all that a frozen controller
  writes or reads stays where it was, and that its reads are still whole without any new counter.
- The file that `fix` prints reads back as that proposal.

### Only tested
These statements are only tested, mostly on 200 to 10,000 generated layouts of up to four
participants, six fields and 32-byte widths.
- Counters work. `check` reports exactly the hazards of a separate model that tries every order of
  accesses, with up to three updates, of any groups, during a read. That model finds none in the
  proposals. It takes a counter to be one byte that never repeats.
- No limit is too high. A second model races a reader against counters of up to four bytes, at every
  count, in both byte orders, and with their accesses going up or down. No torn value gets through
  in fewer updates than the limit. Its bytes have two bits, so that every count can be tried.
- Both commands print the limits that cutting each counter byte by byte gives.
- The checks above pass. Without a `block` line, `fix` finds a layout unless a pin or a freeze is in
  the way, and moves nothing in one that has no hazard. With one, it may refuse a tight block that
  some layout would fit.
- `fix` gives the model's reasons for refusing, once each and with the kinds in order. Unless pinned
  things clash, the counters that a frozen writer can't keep are those that `fix` adds once the
  freezes are replaced by pins.
- After a field of a printed file is moved or resized, a frozen controller's torn reads are those of
  a model in which it uses no new counter. `fix` exempts nobody else, and from nothing else.
- A counter that moves is in one piece, if it's small enough to be.
- A group that gets no counter on its own gets none from the groups inside it. The exception is a
  group that only does without one because the block is packed anew, as can happen if it has a pinned
  field. With a group inside it, the first layout may fit, and the counter in that layout then stays.
- Short of packing anew, a field or counter only moves if it, or something tied to it by groups, could
  be torn or shares a rewritten unit with another writer's that stays.
- Without a `block` line, `--share` gives the same reasons, or the layout that a model gets by
  merging the new counters of each writer and size, with its names, offsets and order.
- What moves goes to the lowest free bytes that a search of every byte finds. The `pin`, `reserve` and
  `freeze` lines are printed as they were written.
- The file is read as it was meant, and a block has to be a whole number of everyone's units.
- Each hazard is printed once. The printed examples, with their looks at counters, are followed line
  by line on a separate memory, and do what they say.
- `fix` lists each change that it makes, and how many updates each new counter lasts.
