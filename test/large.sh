#!/bin/sh
# Checks and fixes layouts that are far larger than a real one, in the shapes that cost the most.
set -eu

# Expects hazards in the layout on standard input, and none after it's fixed in either way.
mend() {
  cat > "$1"
  code=0
  "$PROGRAM" check "$1" > /dev/null || code=$?
  [ "$code" = 1 ] || { echo "$1: expected exit code 1, but got $code"; exit 1; }
  "$PROGRAM" fix "$1" > "$1.fixed" 2> /dev/null
  "$PROGRAM" check "$1.fixed" > /dev/null
  "$PROGRAM" fix --share "$1" > "$1.shared" 2> /dev/null
  "$PROGRAM" check "$1.shared" > /dev/null
}

# Expects `fix` with these arguments to print no layout, and saves what it says in the file reasons.
refuse() {
  code=0
  "$PROGRAM" fix "$@" > layout 2> reasons || code=$?
  [ "$code" = 1 ] && [ ! -s layout ] || { echo "$*: expected a refusal, but got $code"; exit 1; }
}

# Prints 100,000 packed fields, with $1 participants, $2 sizes and $3 fields in each group.
packed() {
  awk -v participants="$1" -v sizes="$2" -v members="$3" 'BEGIN {
    for (p = 0; p < participants; p++) printf "participant p%d width %d\n", p, 2 ^ (p % 4)
    for (f = 0; f < 100000; f++) {
      size = 1 + f * 7 % sizes
      printf "field f%d at %d size %d writer p%d readers p%d\n",
        f, at, size, int(f / 3) % participants, int(f / 5) % participants
      at += size
    }
    for (f = 0; f < 100000; f++) {
      if (f % members == 0) printf "\ngroup g%d fields", f
      printf " f%d", f
    }
    print ""
  }'
}

packed 8 4 2 | mend pairs
packed 8 4 100000 | mend one-group
packed 64 101 1 | mend many-shapes

mend largest-field <<'END'
participant a width 1
participant b width 8
field almost_all at 0 size 0xfffffff8 writer a
END

# Each of 100,000 counters is in two pieces, and both commands have to say so.
awk 'BEGIN {
  for (p = 0; p < 8; p++) printf "participant p%d width %d\n", p, 2 ^ (1 + p % 3)
  for (f = 0; f < 100000; f++) {
    printf "field f%d at %d size 12 writer p%d\n", f, 16 * f, f % 8
    printf "counter c%d at %d size 4 writer p%d guards f%d\n", f, 16 * f + 12, f % 8, f
  }
}' > split

awk '/^counter/ {
  print $2 " takes several accesses, so it may seem to repeat after 32,768 updates."
}' split > warnings

"$PROGRAM" check split > verdict
tail -n +5 verdict | cmp - warnings
"$PROGRAM" fix split > /dev/null 2> changes
tail -n +2 changes | cmp - warnings

# Prints the packed fields with a byte reserved after every fifth, and with every seventh pinned if
# the first participant writes it.
constrained() {
  packed "$@" | awk '/^field/ {
    $4 += int(count / 5)
    if (count % 5 == 4) printf "reserve at %d size 1\n", $4 + $6
    if (count % 7 == 0 && $8 == "p0") print "pin " $2
    count++
  } { print }'
}

constrained 8 4 2 | mend constrained-pairs
constrained 64 101 1 | mend constrained-shapes

# Everyone is frozen, and each of 100,000 fields is too wide for its writer and its reader.
awk 'BEGIN {
  print "participant a width 2\nparticipant b width 2\nfreeze a b"
  for (f = 0; f < 100000; f++) printf "field f%d at %d size 4 writer a\n", f, 4 * f
}' > frozen

for ending in "a can't keep" "b can't check"; do
  awk -v ending="$ending" '/^field/ { print "torn: " $2 " needs a counter that frozen " ending }' frozen
done > expected

refuse frozen
cmp expected reasons
refuse --share frozen
cmp expected reasons

# Once they can be reprogrammed, one counter guards all of those fields.
grep -v '^freeze' frozen > thawed
"$PROGRAM" fix --share thawed > layout 2> changes
awk 'BEGIN {
  printf "counter a_seq at 400000 size 2 writer a guards"
  for (f = 0; f < 100000; f++) printf " f%d", f
  print ""
}' | cat thawed - | cmp - layout
grep -q '^Guard f0, f1, .*, f99998 and f99999 with a_seq at bytes 400000-400001,' changes

# A frozen reader is exempted from 100,000 new counters, and is then told of one field that grows.
awk 'BEGIN {
  print "participant a width 4\nparticipant b width 2\nparticipant meter width 4\nfreeze meter"
  for (f = 0; f < 100000; f++) printf "field f%d at %d size 4 writer a\n", f, 4 * f
}' | mend exempted

awk 'BEGIN {
  printf "exempt meter from"
  for (f = 0; f < 100000; f++) printf " f%d_seq", f
  print ""
}' > exemption

tail -n 1 exempted.fixed | cmp - exemption
sed 's/^field f7 at 28 size 4/field f7 at 800000 size 8/' exempted.fixed > widened
refuse widened
echo "torn: f7 needs a counter that frozen meter can't check" | cmp - reasons

# Each of 25,000 groups has two inside it. Only those with a pin get a counter.
awk 'BEGIN {
  print "participant a width 8\nparticipant b width 8"
  for (g = 0; g < 25000; g++) {
    printf "field w%d at %d size 4 writer a\nfield x%d at %d size 1 writer a\n", g, 16 * g, g, 16 * g + 8
    printf "field y%d at %d size 2 writer a\nfield z%d at %d size 1 writer a\n", g, 16 * g + 10, g, 16 * g + 12
    printf "group inner%d fields w%d x%d\ngroup middle%d fields w%d x%d y%d\n", g, g, g, g, g, g, g
    printf "group outer%d fields w%d x%d y%d z%d\n", g, g, g, g, g
    if (g % 10 == 0) print "pin z" g
  }
}' | mend nested

[ "$(grep -c '^counter' nested.fixed)" = 2500 ] || { echo "nested: expected 2,500 counters"; exit 1; }

# Each of 50,000 groups is in the way of the one before it, so every second one moves.
awk 'BEGIN {
  print "participant p0 width 4\nparticipant p1 width 4"
  for (g = 0; g < 50000; g++) {
    printf "field x%d at %d size 1 writer p%d readers p%d\n", g, 4 * g, g % 2, g % 2
    printf "field y%d at %d size 1 writer p%d readers p%d\n", g, 4 * g + 5, g % 2, g % 2
    printf "group g%d fields x%d y%d\n", g, g, g
  }
}' | mend chain

grep 'writer p1' chain > staying
grep 'writer p1' chain.fixed | cmp - staying
