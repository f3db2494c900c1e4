#!/bin/sh
# Runs the built program, $PROGRAM, on real files in an empty folder.
set -eu

# A notebook that's reached by a link stays linked, and keeps its permissions.
mkdir synced
printf '# Plant: Ancho\nVariety: Poblano\n' > synced/real.md
chmod 600 synced/real.md
ln -s synced/real.md link.md
"$PROGRAM" link.md > out
printf '# Plant: Ancho [founder]\nVariety: Poblano\nExpected ancestry: all Poblano\n' | diff - synced/real.md
test -L link.md
ls -l synced/real.md | grep -q '^-rw-------'
