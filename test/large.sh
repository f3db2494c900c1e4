#!/bin/sh
# Corrects a founder in a notebook of 100 generations, each with 100 plants and 100 packets.
set -eu

awk 'BEGIN {
  print "# Plant: Ancho\nVariety: Poblano\n# Plant: Fuego\nVariety: Habanero"
  for (year = 100; year >= 1; year--) for (pot = 1; pot <= 100; pot++) {
    name = year "-" pot
    print "# Packet: " name "\nMother: " (year == 1 ? "Fuego" : (year - 1) "-" pot) "\nFather: Ancho"
    print "# Plant: " name "\nFruity, with a slow burn.\nSown from: " name
  }
}' > patio.md

"$PROGRAM" patio.md > out
grep -qx 'Updated 20,002 entries.' out

sed 's/^Variety: Habanero/Variety: Serrano/' patio.md > corrected.md
"$PROGRAM" corrected.md > out
test "$(grep -c '^Rewrite packet:' corrected.md)" = 10000

# The denominator is 2^100.
shares='1267650600228229401496703205375/1267650600228229401496703205376 Poblano'
shares="$shares, 1/1267650600228229401496703205376 Serrano"
grep -qxF "  100-1: BC99 cross back to a parent; $shares" out

# All but one of those packets are ticked off in one run, and nothing else changes.
names=$(sed -n 's/^# Packet: \([^ ]*\) .*/--done \1/p' corrected.md | sed 1d)
awk '!/^Rewrite packet:/ || !seen++' corrected.md > expected.md
timeout 60 "$PROGRAM" $names corrected.md > out
cmp expected.md corrected.md
grep -q '^Ticked off: 100-2, 100-3, .*, 1-100$' out
test "$(grep '^  ' out)" = "  100-1: BC99 cross back to a parent; $shares"

# A heading full of unfinished links, and a long run of indented notes, are each read just once.
awk 'BEGIN {
  printf "# Plant: Ancho "
  for (n = 0; n < 1000000; n++) printf "[photo]("
  print "\nVariety: Poblano"
  for (n = 0; n < 100000; n++) print "\n  - watered"
}' > long.md
timeout 30 "$PROGRAM" long.md > out
test "$(tail -n 1 long.md)" = 'Expected ancestry: all Poblano'

# A received cross branches at each of 17 levels, and its names aren't compared pair by pair.
awk '
  function side(depth) {
    if (depth == 0) { printf "Chile %d rojo", count++; return }
    printf "("; cross(depth - 1); printf ")"
  }
  function cross(depth) { side(depth); printf " x "; side(depth) }
  BEGIN { printf "# Packet: Swap\nReceived as: F99 of "; cross(17); print "" }
' > wide.md
timeout 30 "$PROGRAM" wide.md > out
grep -q '^packet Swap: F99 received seed; 1/262144 Chile 0 rojo, 1/262144 Chile 1 rojo, ' out
timeout 30 "$PROGRAM" wide.md > out
grep -qx 'Every label in the notebook is up to date.' out

# Underlined notes under one bullet, and suspect lines, are each looked at just once.
awk 'BEGIN {
  print "# Plant: Ancho\nVariety: *Poblano* Largo\n# Packet: A\n- Mother: Ancho"
  for (n = 0; n < 100000; n++) print "  my father said: hot <!-- or\nmild -->\n  ---"
  print "- Rewrite packet:"
}' > notes.md
timeout 30 "$PROGRAM" --done A notes.md > out 2> warnings
grep -qx 'packet A: unknown father; 1/2 Poblano Largo, 1/2 unknown' out
test "$(grep -c 'may name a father' warnings)" = 100000
