# Reviews

## 2027-01-07, at 1fe8962
One small bug. I found no missed or false hazard, unsafe proposal, wrong limit or panic.

### What I tried
- 166,000 random files of up to 5 participants, 20 fields and 64-byte widths, with overlapping
  groups, counters, pins, reservations, freezes and tight blocks. A separate byte-by-byte model
  agreed with `check`, `fix` and `fix --share` on hazards, limits, guards, pins, lists of moves and
  the "can undo" and "can't check" reasons. Fixing a fixed file changed nothing.
- Odd text (tabs, form feeds, stray CRs, a byte-order mark, keywords and non-ASCII as names, long hex
  offsets), numbers at 2^32, a file given twice over, and misplaced options.
- A link, a folder, closed and full outputs, and pipes that stall for two minutes.
- 100,000 fields in ten shapes, among them chains and stars of groups.

### Bug: both writers in a unit are moved (minor, and the proposal is still safe)
    participant a width 4
    participant b width 4
    participant c width 4
    field a0 at 4 size 1 writer a readers a
    field c0 at 5 size 1 writer c
    field b0 at 8 size 1 writer b
    field a1 at 9 size 1 writer a readers a
    group g fields a0 a1

**Right answer:** one of `a0` and `c0` stays. NOTES.md says that "of two writers in one unit, the one
at the lower offset stays", which is `a0`. If `a0` has to leave with its group, nothing is in `c0`'s
way, so `c0` stays at 5.

**What `fix` did:** it moved both. `c0` ends up alone in the unit that it was already in, so all who
use it have to be reprogrammed for nothing.

    Move a0 from byte 4 to byte 0.
    Move c0 from byte 5 to byte 4.
    Move a1 from byte 9 to byte 1.

### Gaps for the owner to decide
README.md or NOTES.md names or allows each of these. I saw them all, and the worst is first.

1. **A later run trusts a frozen controller to use a counter that `fix` added.** `fix` gives this
   file a `speed_seq`, which `meter` doesn't need and can't use:

       participant gov width 4
       participant scada width 2
       participant meter width 4
       field speed at 0 size 4 writer gov
       freeze meter

   Change `speed` to `at 8 size 8` in the printed file. `check` says "No hazards, if the counters are
   used as follows", and `fix` says "Nothing needs to change.", though `meter` can now get a torn
   value. The same edit to the first file is refused with "frozen meter can't check". Should the
   printed file record who ignores a counter, or `fix` at least warn of it?
2. **A file that's cut short at a line's end passes.** With two 4-byte fields and 4-byte widths,
   losing the last line, `group g fields a b`, leaves a file that gets "No hazards."
3. **`torn fix FILE > FILE` loses the file,** since the shell empties it. `fix` then exits with 2.
4. **`--share` can refuse for want of room where plain `fix` fits.** Plain `fix` mends this file in 20
   bytes, but with `--share` "the smallest safe layout found takes 24 bytes". That follows the
   ticket's order of turns: `b`'s counter takes the free unit that `a`'s last one needs. I built it by
   hand, and no random file did it. Should `--share` look harder, or say that plain `fix` fits?

       block 20
       participant a width 4
       participant b width 4
       participant r1 width 1
       participant r2 width 2
       field p at 0 size 3 writer a readers r1
       field q at 8 size 4 writer a readers r1
       field s at 16 size 3 writer b readers r1
       field t at 12 size 4 writer a readers r2
       pin p q s t

README.md's 3 seconds for 100,000 fields and 8 participants held with up to 1,000 field sizes. With
random sizes from 1 to 4,096, a 200 MB block that no station would have, `fix` took 20 seconds.

## 2027-01-07, at ad67668
One small bug, in groups that are inside other groups. I found no wrong example, lost data or panic.

### What I tried
These are things that the review above left out.
- 40,000 random files, many with nested groups, with widths up to 256 bytes. I followed all 175,000
  printed examples on a separate memory, with their columns and looks at counters.
- On the same files: shuffling the lines, whether each move and each counter on a narrow value has a
  cause, whether new counters have the right size and the lowest free bytes, and whether a move lowers
  a limit. In 8,600 that were refused for room, a block of the size in the message was always enough.
- 56 control, space and invisible characters in 11 places on a line that moves, with each line ending.
  Signed and padded numbers, UTF-16, Latin-1, a tail of NULs, and a file cut at every byte.
- Piping each command's output into another run, with and without its standard error.
- 100,000 fields with 4,096-byte widths, all pinned, or after 100,000 nested reservations, and 50,000
  counters on one group. Each run took under 2 seconds.

### Bug: a narrow group gets a needless counter, or is refused, if a group inside it is listed first
    block 16
    participant gov width 8
    participant scada width 8
    field level at 0 size 2 writer gov
    field flow at 2 size 2 writer gov
    field speed at 4 size 4 writer gov
    field quality at 8 size 1 writer gov
    field gate at 10 size 2 writer gov
    field mode at 12 size 1 writer gov
    field power at 14 size 2 writer gov
    group reading fields speed quality
    group status fields speed quality gate mode

**Right answer:** a 16-byte layout with no counter. `status` has one writer, no pin and 8 bytes, so
one access can reach it, and NOTES.md says that `fix` moves such a value. It allows a guard if shared
fields "get in the way", but `reading` is wholly inside `status`, so any move that mends `status`
mends both. README.md says that statements go "in any order", and with the last two lines swapped,
`fix` does print that layout.

**What `fix` did:** it exited with 1, with or without `--share`.

    torn: the smallest safe layout found takes 24 bytes, but the block has 16

Without the `block` line, it adds `status_seq`, which both controllers then have to be programmed to
use. That proposal is safe. With the two lines swapped, it again adds no counter.

### More gaps for the owner to decide
README.md or NOTES.md names or allows each of these. I saw them all, and the worst is first.

1. **With `--share`, a limit can be used up in one scan, and the output reads as it did before.** Give
   a 4-byte-wide `gov` 128 two-byte fields, and a reader of width 1. Plain `fix` gives each a counter
   that "repeats after 128 updates", which is 128 scans if `gov` updates each field once in a scan.
   `--share` gives them all one `gov_seq` that also "repeats after 128 updates", which is now a single
   scan. Only README.md says that updates of all the values count. Should both commands say so too?
2. **Moving a counter can cut its limit from 8,388,608 updates to 128.** Here `fix` moves `seq` from
   one unit to bytes 2-4, across two. It does warn that `seq` takes several accesses, but bytes 4-6
   were free, and would have kept the limit. Only a size that isn't a power of two can do this.
   Should a counter that moves be kept in one piece?

       participant a width 4
       participant b width 4
       field mode at 0 size 2 writer a
       field total at 8 size 8 writer a
       field trip at 16 size 1 writer b
       counter seq at 17 size 3 writer a guards total

3. **`fix` exits with 0 when its standard error is lost.** With that file and `2> /dev/full`, the list
   of moves and the warning about `seq` are gone, with no sign of it. Should that be exit code 3?
