# Reviews

## 2027-01-07, at 1fe8962
One small bug. I found no missed or false hazard, unsafe proposal, wrong limit or panic.

### What I tried
- 166,000 random files of up to 5 participants, 20 fields and 64-byte widths, with overlapping
  groups, counters, pins, reservations, freezes and tight blocks. A separate byte-by-byte model
  agreed with `check`, `fix` and `fix --share` on hazards, limits, guards, pins, lists of moves and
  the "can undo" and "can't check" reasons. Fixing a fixed file changed nothing.
- Odd text (tabs, form feeds, stray CRs, a byte-order mark, keywords and non-ASCII as names, long hex
  offsets), numbers at 2^32, a file given twice over, and misplaced options.
- A link, a folder, closed and full outputs, and pipes that stall for two minutes.
- 100,000 fields in ten shapes, among them chains and stars of groups.

### Bug: both writers in a unit are moved (minor, and the proposal is still safe)
    participant a width 4
    participant b width 4
    participant c width 4
    field a0 at 4 size 1 writer a readers a
    field c0 at 5 size 1 writer c
    field b0 at 8 size 1 writer b
    field a1 at 9 size 1 writer a readers a
    group g fields a0 a1

**Right answer:** one of `a0` and `c0` stays. NOTES.md says that "of two writers in one unit, the one
at the lower offset stays", which is `a0`. If `a0` has to leave with its group, nothing is in `c0`'s
way, so `c0` stays at 5.

**What `fix` did:** it moved both. `c0` ends up alone in the unit that it was already in, so all who
use it have to be reprogrammed for nothing.

    Move a0 from byte 4 to byte 0.
    Move c0 from byte 5 to byte 4.
    Move a1 from byte 9 to byte 1.

### Gaps for the owner to decide
README.md or NOTES.md names or allows each of these. I saw them all, and the worst is first.

1. **A later run trusts a frozen controller to use a counter that `fix` added.** `fix` gives this
   file a `speed_seq`, which `meter` doesn't need and can't use:

       participant gov width 4
       participant scada width 2
       participant meter width 4
       field speed at 0 size 4 writer gov
       freeze meter

   Change `speed` to `at 8 size 8` in the printed file. `check` says "No hazards, if the counters are
   used as follows", and `fix` says "Nothing needs to change.", though `meter` can now get a torn
   value. The same edit to the first file is refused with "frozen meter can't check". Should the
   printed file record who ignores a counter, or `fix` at least warn of it?
2. **A file that's cut short at a line's end passes.** With two 4-byte fields and 4-byte widths,
   losing the last line, `group g fields a b`, leaves a file that gets "No hazards."
3. **`torn fix FILE > FILE` loses the file,** since the shell empties it. `fix` then exits with 2.
4. **`--share` can refuse for want of room where plain `fix` fits.** Plain `fix` mends this file in 20
   bytes, but with `--share` "the smallest safe layout found takes 24 bytes". That follows the
   ticket's order of turns: `b`'s counter takes the free unit that `a`'s last one needs. I built it by
   hand, and no random file did it. Should `--share` look harder, or say that plain `fix` fits?

       block 20
       participant a width 4
       participant b width 4
       participant r1 width 1
       participant r2 width 2
       field p at 0 size 3 writer a readers r1
       field q at 8 size 4 writer a readers r1
       field s at 16 size 3 writer b readers r1
       field t at 12 size 4 writer a readers r2
       pin p q s t

README.md's 3 seconds for 100,000 fields and 8 participants held with up to 1,000 field sizes. With
random sizes from 1 to 4,096, a 200 MB block that no station would have, `fix` took 20 seconds.
