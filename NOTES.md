# Notes

## Rules that must always hold
1. Every hazard that I'm shown comes with a sequence of accesses that reproduces it.
2. If a read can be torn, or a write can undo a neighbor's update, I'm told. That includes a frozen
   controller's read, even after I edit the fields of a layout that `fix` printed.
3. A proposed layout has no hazard of its own, so it never puts different writers' fields in one unit
   that either must rewrite whole. It's safe with my frozen controllers left exactly as they are.
4. A group that's too wide for a single access always gets a guard. With or without `--share`, a
   value that needs a counter has one for each of its writers.
5. A proposal keeps all of my fields, with their sizes and writers, apart from each other and inside
   the block. It never moves anything that's pinned, and never puts anything on reserved bytes.
6. A limit that I'm shown is never too high: if fewer updates than that overlap a read, the counter
   doesn't let a torn value through.
7. A counter that `fix` adds takes a single access, for its writer and for each of its readers.
8. Each reason that `fix` gives for refusing is true.
9. `--share` never refuses a file that plain `fix` mends.

## Other rules
- A field has one writer, though a group may have fields of several. Fields are whole bytes, so a
  byte of flags is listed as one field.
- A controller has one width for reads and one for writes, and never makes a narrower access.
- Reading a group doesn't make you a reader of those that overlap it. With the groups `x y` and
  `y z`, someone who's listed as a reader of `x` alone is checked for the first and not the second,
  and has no effect on the limit of a counter that guards only the second.
- A counter is cut into pieces at the edges of its writer's write units, and of the read units of
  each other participant that reads anything that it guards. If the shortest piece has n bytes, its
  limit is 2^(8n-1) updates. If n is over 4, that's written "more than 2,147,483,648".
- When `check` finds no hazard, it ends with each counter's limit, in the file's order, and says
  which counters are in several pieces. When `fix` prints a layout, it ends its standard error with
  the same lines for just the counters that are in several pieces there, even if nothing changed.
- A repeat is no hazard, so a low limit changes no exit code and no proposal.
- A torn read is reported once for each value and reader, and a lost update once for each field or
  counter and each participant that can undo it.
- A participant never races with itself, so its read width doesn't matter to its own counters.
- A read of a group with several writers is torn if it gets a combination that the block never held.
- An example leaves out accesses to the counters of other values. Where its reader "checks counters",
  it keeps none of the other bytes in those units.
- If a field of a guarded group is in another group too, the printed rules for counters say that
  updates of either group have to be counted.
- A group or lone field is too wide if a writer's part has more bytes than that writer's writes, or
  the whole has more than the reads of any reader but its only writer. It then gets a guard, even if
  `check` finds no hazard, as when nobody else reads it.
- `fix` moves a narrow value that has one writer, and guards it only if it has a pinned field, or the
  fields that it shares with groups that reach outside it get in the way. A group with several
  writers that can be torn gets a counter for each of them, and isn't moved together.
- A group that's wholly inside another is never what gets the outer one a counter. `fix` lays the
  outer one out as if it held no groups, and only moves the inner ones together for their own sake
  if it gets a counter even so.
- Whatever is unpinned and shares a rewritten unit with another writer's pinned field or counter
  moves. Among the rest, of two writers in one unit, the one at the lower offset stays. What moves
  goes to the lowest free bytes that suit it, at its natural alignment.
- Short of packing anew, nothing moves just to get away from a neighbor that moves too. If the one at
  the lower offset leaves with its group, what it drove out stays after all, unless another neighbor
  that stays is in the way, even at a higher offset.
- A counter that moves goes to the lowest suitable multiple of its size rounded up to a power of two,
  even if that takes more room, if its writer and each of its readers could access it at once. It
  has no earlier turn for that. A larger one keeps its natural alignment, so a move can still lower
  its limit.
- Bytes are free unless a field, a counter or a reservation has them.
- If that doesn't fit the block, `fix` packs everything that's unpinned anew. Its search isn't
  exhaustive, so it may refuse a tight block that a person could pack.
- The unpinned fields of a group that has a pinned one may still move for any other cause. If that
  lets the group be torn, it gets a counter.
- The sizes that `fix` reports run to the end of the last field or counter, rounded up to the widest
  access. Reservations don't count.
- A frozen reader's width still limits the size of a new counter that it's exempt from, and a later
  run pins that counter.
- `fix` prints one `exempt` line for each frozen controller that reads anything that a new counter
  guards, in the participants' order. It lists just the new counters of what that controller reads,
  in their order. The `exempt` lines in the file stay as they are.
- `exempt` may name a counter that the controller writes, or one that guards nothing that it reads.
  That has no effect.
- A group that an exempt reader can get torn is like any other that can be, so if it also has a
  frozen writer without a counter, `fix` gives "can't keep" as well as "can't check".
- The counters that a frozen writer "can't keep" are those of the first layout that `fix` tries. If
  only packing anew would need one, the value doesn't, so `fix` refuses for want of room and gives
  the first layout's size.
- Reasons of the first kind are in order of the offset of what's changed, and then of the victim.
  The others have the groups first and then the lone fields, each in the file's order.
- A field or counter on reserved bytes is reported at its own line, with the line that reserves them.
- A new counter is as wide as its writer's writes or the narrowest reads of its value, whichever is
  less, up to 4 bytes. So with a byte-wide reader, even a 4,096-byte field gets a one-byte counter.
  `fix` never removes one.
- `fix --share` merges the new counters that have the same writer and the same size. The merged one
  takes the turn of the first that it replaces, for its bytes and its line. The others take no room,
  in the first layout that `fix` tries or when it packs anew. Counters of different sizes are kept
  apart, since merging them would cut a limit.
- New counters are named in the order of their lines, so of two that want one name, the later gets
  the number, whether it's merged or not. A counter that's replaced takes no name.
- With `--share`, a frozen writer still gets one "can't keep" line for each value.
- Fields that overlap, and a block that isn't a whole number of every participant's units, are
  mistakes in the file.
- A file has no end marker, so one that's cut short after its first field may be read as a smaller
  layout.
- `fix` still exits with 0 if its list of changes can't be written to standard error.
