#!/bin/sh
# Follows README.md's examples in a copy of the project, and checks that they print what it shows.
# It runs in an empty folder.
set -eu

project=$(cd "$(dirname "$0")/.." && pwd)
printed=$PWD/printed

mkdir -p library/tmp
for name in example package.stet proofs src ticket_tax.stet; do cp -R "$project/$name" library; done
cp "$PROGRAM" library/tmp/main

# A block of sh is run, and one of stet is saved as the site's program. Any other block is what the
# last commands printed, apart from the lines such as "5 s: compiling" that stet adds when it's slow.
awk '
/^```sh$/   { print "{"; ending = "} > \"$printed\" 2>&1"; next }
/^```stet$/ { print "cat > src/main.stet <<\"END\""; ending = "END"; next }
/^```./     { print "expect_printed <<\"END\""; ending = "END"; next }
/^```$/     { print ending; ending = ""; next }
ending      { print }
' "$project/README.md" > examples.sh

expect_printed() {
  grep -v '^[0-9][0-9]* s: ' "$printed" > "$printed.kept"
  diff - "$printed.kept"
}

grep -q expect_printed examples.sh

# If an example fails, show what it printed.
exec 3>&2
trap '[ $? = 0 ] || cat "$printed" >&3' EXIT
cd library
. ../examples.sh
