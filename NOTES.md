# Notes

## Open questions
SPEC.md is a brief. These are the choices that its owner is most likely to want changed.

- **Can a field have two writers?** It's taken to have one, since no offset or counter stops two
  writers from replacing each other's values. A group may have fields of several writers.
- **Can fields be single bits?** No. The brief speaks of bytes, so list a byte of flags as one field.
- **Can a controller make a narrower write when it needs to?** It's taken to have one width for reads
  and one for writes, each a power of two, and to make only aligned accesses.
- **How long can a reader stall?** A counter repeats in the end: after 128 updates, if it has one
  byte. A read is taken to finish sooner than that, so a repeat isn't reported as a hazard. If a
  reader reads a byte at a time, `fix` gives even a 4,096-byte field a one-byte counter.
- **Should `check` warn of a counter that takes several accesses?** It doesn't, since the lowest byte
  is enough to guard. But such a counter may seem to repeat after 128 updates, whatever its size.
- **Are the bytes that no field names free?** They're taken to be, so `fix` may put a field or a
  counter in a reserved gap. There's no way to say that a field mustn't move.
- **Does reading a group make you a reader of those that overlap it?** No. With the groups `x y` and
  `y z`, someone who's listed as a reader of `x` alone is checked for the first and not the second.
- **Must `fix` find a layout whenever one fits?** Its search isn't exhaustive, so it may refuse a
  tight block that a person could pack.

## Rules that must always hold
1. Every hazard that I'm shown comes with a sequence of accesses that reproduces it.
2. If a read can be torn, or a write can undo a neighbor's update, I'm told.
3. A proposed layout never puts different writers' fields in one unit that either must rewrite whole.
4. A group that's too wide for a single access always gets a guard.
5. A proposed layout has no hazard of its own.
6. A proposal keeps all of my fields, with their sizes and writers, apart from each other and inside
   the block.

## Other rules
- A torn read is reported once for each value and reader, and a lost update once for each field or
  counter and each participant that can undo it.
- A participant never races with itself.
- A read of a group with several writers is torn if it gets a combination that the block never held.
- An example leaves out accesses to the counters of other values. Where its reader "checks counters",
  it keeps none of the other bytes in those units.
- If a field of a guarded group is in another group too, the printed rules for counters say that
  updates of either group have to be counted.
- A group or lone field is too wide if a writer's part has more bytes than that writer's writes, or
  the whole has more than the reads of any reader but its only writer. It then gets a guard, even if
  `check` finds no hazard, as when nobody else reads it.
- `fix` moves a narrow value that has one writer, and guards it only if the fields that it shares
  with other groups get in the way. A group with several writers that can be torn gets a counter for
  each of them, and isn't moved together.
- Of two writers in one unit, the one at the lower offset stays. What moves goes to the lowest free
  bytes that suit it, at its natural alignment.
- If that doesn't fit the block, `fix` packs everything anew.
- A new counter is as wide as its writer's writes or the narrowest reads of its value, whichever is
  less, up to 4 bytes. `fix` never removes one.
- Fields that overlap, and a block that isn't a whole number of every participant's units, are
  mistakes in the file.
- A file has no end marker, so one that's cut short after its first field may be read as a smaller
  layout.
- `fix` still exits with 0 if its list of changes can't be written to standard error.
