#!/bin/sh
# Runs each of README.md's command examples with the built program, and checks what it reads and
# prints.
. "$(dirname "$0")/helpers.sh"

mkdir out
ln -s "$PROGRAM" out/decays
ln -s "$project/examples" examples

# An example is an indented command that starts with out/decays. The indented block after the word
# "reads", if there is one, is its event file, and the one after "prints" is its output.
awk '
  /^    out\/decays / { count++; part = "command" }
  /^[^ ]/ { part = ($NF == "reads" || $NF == "prints") ? $NF : "" }
  part != "" && sub(/^    /, "") { print > (count "." part) }
' "$project/README.md"

# With no examples, the pattern stays as it is, and reading that file fails.
for command in *.command; do
  example=${command%.command}
  events=$(awk 'NR == 1 { print $2 }' "$command")
  if [ -f "$example.reads" ]; then diff "$example.reads" "$events"; fi

  sh "$command" > printed 2>&1
  diff "$example.prints" printed
done
