# What the scripts in this folder share. Each starts by sourcing it, which stops the script at its
# first failure, sets $project and moves to an empty folder that's removed at the end.
set -eu

project=$(cd "$(dirname "$0")/.." && pwd)
folder=$(mktemp -d)
trap 'rm -rf "$folder"' EXIT
cd "$folder"

# Prints some text this many times, with nothing in between. `\n` stands for a line end.
repeat() { awk -v text="$1" -v count="$2" 'BEGIN { while (count-- > 0) printf "%s", text }'; }
