#!/bin/sh
# Runs README.md's example of --total with the built program, and checks what it reads and prints.
. "$(dirname "$0")/helpers.sh"

mkdir out
ln -s "$PROGRAM" out/decays
ln -s "$project/examples" examples

# The section's indented lines are the command, the file and the output.
awk '/^## / { is_wanted = ($0 == "## A total for several modes") } is_wanted && sub(/^    /, "")' \
  "$project/README.md" > shown
command=$(head -n 1 shown)
{ echo "$command"; cat examples/modes.txt; sh -c "$command"; } > actual
diff shown actual
