#!/bin/sh
# Corrects a founder in a notebook of 100 generations, each with 100 plants and 100 packets.
set -eu

awk 'BEGIN {
  print "# Plant: Ancho\nVariety: Poblano\n# Plant: Fuego\nVariety: Habanero"
  for (year = 100; year >= 1; year--) for (pot = 1; pot <= 100; pot++) {
    name = year "-" pot
    print "# Packet: " name "\nMother: " (year == 1 ? "Fuego" : (year - 1) "-" pot) "\nFather: Ancho"
    print "# Plant: " name "\nFruity, with a slow burn.\nSown from: " name
  }
}' > patio.md

"$PROGRAM" patio.md > out
grep -qx 'Updated 20,002 entries.' out

sed 's/^Variety: Habanero/Variety: Serrano/' patio.md > corrected.md
"$PROGRAM" corrected.md > out
test "$(grep -c '^Rewrite packet:' corrected.md)" = 10000

# The denominator is 2^100.
shares='1267650600228229401496703205375/1267650600228229401496703205376 Poblano'
shares="$shares, 1/1267650600228229401496703205376 Serrano"
grep -qxF "  100-1: BC99 cross back to a parent; $shares" out

# A heading full of unfinished links, and a long run of indented notes, are each read just once.
awk 'BEGIN {
  printf "# Plant: Ancho "
  for (n = 0; n < 1000000; n++) printf "[photo]("
  print "\nVariety: Poblano"
  for (n = 0; n < 100000; n++) print "\n  - watered"
}' > long.md
timeout 30 "$PROGRAM" long.md > out
test "$(tail -n 1 long.md)" = 'Expected ancestry: all Poblano'
