# Notes

## Rules that must always hold
1. Every hazard that I'm shown comes with a sequence of accesses that reproduces it.
2. If a read can be torn, or a write can undo a neighbor's update, I'm told. That includes a frozen
   controller's read, even after I edit the fields of a layout that `fix` printed.
3. A proposed layout has no hazard of its own, so it never puts different writers' fields in one unit
   that either must rewrite whole. It's safe with my frozen controllers left exactly as they are.
4. A group that's too wide for a single access always gets a guard. With or without `--share`, a
   value that needs a counter has one for each of its writers.
5. A proposal keeps all of my fields, with their sizes and writers, apart from each other and inside
   the block. It never moves anything that's pinned, and never puts anything on reserved bytes.
6. A limit that I'm shown is never too high: if fewer updates than that overlap a read, the counter
   doesn't let a torn value through.
7. A counter that `fix` adds takes a single access, for its writer and for each of its readers.
8. Each reason that `fix` gives for refusing is true.
9. `--share` never refuses a file that plain `fix` mends.

## Other rules
### Reading and checking
- A field has one writer, though a group may have fields of several. Fields are whole bytes, so a
  byte of flags is listed as one field.
- A controller never makes an access that's narrower than its width.
- Reading a group doesn't make you a reader of those that overlap it. With the groups `x y` and
  `y z`, someone who's listed as a reader of `x` alone is checked for the first and not the second,
  and has no effect on the limit of a counter that guards only the second.
- A participant never races with itself.
- A read of a group with several writers is torn if it gets a combination that the block never held.
- A torn read is reported once for each value and reader, and a lost update once for each field or
  counter and each participant that can undo it.
- An example leaves out accesses to the counters of other values. Where its reader "checks counters",
  it keeps none of the other bytes in those units.
- If a field of a guarded group is in another group too, the printed rules for counters say that
  updates of either group have to be counted.
- `exempt` may name a counter that the controller writes, or one that guards nothing that it reads.
  That has no effect.
- A field or counter on reserved bytes is reported at its own line, with the line that reserves them.

### What gets a counter
- A group or lone field is too wide if a writer's part has more bytes than that writer's writes, or
  the whole has more than the reads of any reader but its only writer. It then gets a guard, even if
  `check` finds no hazard, as when nobody else reads it.
- `fix` moves a narrow value that has one writer, and guards it only if it has a pinned field, or the
  fields that it shares with groups that reach outside it get in the way. A group with several
  writers that can be torn gets a counter for each of them, and isn't moved together.
- `fix` lays a group out as if it held no others, and only moves the groups that are wholly inside it
  together for their own sake if it gets a counter even so.
- The unpinned fields of a group that has a pinned one may still move for any other cause. If that
  lets the group be torn, it gets a counter.
- A new counter is as wide as its writer's writes or the narrowest reads of its value, whichever is
  less, up to 4 bytes. A frozen reader's reads count, though it's exempt. So with a byte-wide reader,
  even a 4,096-byte field gets a one-byte counter.

### What moves, and where to
- Whatever is unpinned and shares a rewritten unit with another writer's pinned field or counter
  moves. Among the rest, of two writers in one unit, the one at the lower offset stays. If that one
  leaves with its group, the other stays after all, unless another neighbor that stays is in the way,
  even at a higher offset.
- What moves goes to the lowest free bytes that suit it, at its natural alignment. Bytes are free
  unless a field, a counter or a reservation has them.
- A counter that its writer and each of its readers could access at once goes to a multiple of its
  size rounded up to a power of two, even if that takes more room. Its turn still goes by its natural
  alignment. Moving a larger counter can lower its limit.
- The sizes that `fix` reports run to the end of the last field or counter, rounded up to the widest
  access. Reservations don't count.

### Refusals
- The counters that a frozen writer "can't keep" are those of the first layout that `fix` tries. If
  only packing anew would need one, the value doesn't, so `fix` refuses for want of room and gives
  the first layout's size.
- If an exempt reader can get a group torn, and the group has a frozen writer without a counter, `fix`
  gives "can't keep" as well as "can't check".
- The "can undo" reasons are in order of the offset of what's changed, and then of the victim. The
  others have the groups first and then the lone fields, each in the file's order.
