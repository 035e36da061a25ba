# Notes

## Open questions
SPEC.md is a brief. These are the choices that its owner is most likely to want changed.

- **Can a field have two writers?** It's taken to have one, since no offset or counter stops two
  writers from replacing each other's values. A group may have fields of several writers.
- **Can fields be single bits?** No. The brief speaks of bytes, so list a byte of flags as one field.
- **Can a controller make a narrower write when it needs to?** It's taken to have one width for reads
  and one for writes, each a power of two, and to make only aligned accesses.
- **How long can a reader stall?** A counter repeats in the end: after 128 updates, if it has one
  byte. A read is taken to finish sooner than that, so a repeat isn't reported as a hazard.

## Rules that must always hold
1. Every hazard that I'm shown comes with a sequence of accesses that reproduces it.
2. If a read can be torn, or a write can undo a neighbor's update, I'm told.
3. A proposed layout never puts different writers' fields in one unit that either must rewrite whole.
4. A group that's too wide for a single access always gets a guard.
5. A proposed layout has no hazard of its own.
6. A proposal keeps all of my fields, with their sizes and writers, apart from each other and inside
   the block.
