#!/bin/sh
# Runs the built program on long files, and on wide and deep decays whose counts are known.
. "$(dirname "$0")/helpers.sh"

# Checks how many matches a pattern has in the file events.
expect_matches() {
  "$PROGRAM" events --counts --conjugate table "$2" > out
  actual=$(awk 'END { print $1 }' out)
  [ "$actual" = "$1" ] || { echo "expected $1 matches, but got $actual"; exit 1; }
}

printf 'X X\ng g\npi+ pi-\n' > table

repeat 'X -> g [X -> pi- pi+]\n' 500000 > events
expect_matches 500000 'X -> pi+ pi-'

echo "X -> $(repeat 'g ' 1000)" > events
expect_matches 1 "$(cat events)"
expect_matches 499500 'X -> g g ...'

chain() { echo "X -> $(repeat '[X -> ' $(($1 - 1)))X$(repeat ']' $(($1 - 1)))"; }

chain 1001 > events
expect_matches 2 "$(chain 1000)"

chain 200000 > events
expect_matches 200000 'X -> X'

printf 'rho0 rho0\ngamma gamma\na a\nb b\n' >> table

echo "X -> $(repeat '[rho0 -> pi+ pi-] ' 20)" > events
expect_matches 1 "X => $(repeat 'pi+ ' 20) $(repeat 'pi- ' 20)"
expect_matches 0 "X => $(repeat 'pi+ pi- ' 10)"
expect_matches 0 "X => $(repeat 'pi+ pi- ' 10) ... only gamma"
expect_matches 184756 "X => $(repeat 'pi+ pi- ' 10) ... only rho0"

echo "X -> $(repeat '[a -> ' 100000)b$(repeat ']' 100000)" > events
expect_matches 1 'X => b'
expect_matches 1 'a => b'
expect_matches 1 'X => [a => b]'
expect_matches 100000 'X => a'
expect_matches 0 'X => a a ...'

echo "X -> a $(repeat 'g ' 100000) b" > events
expect_matches 100000 'X => a g b ... only g'

# Checks the four counts of some patterns' total in the file events.
expect_total() {
  expected="$1 total"
  shift
  "$PROGRAM" events --counts --total --conjugate table "$@" > out
  actual=$(awk 'END { print $1, $2, $3, $4, $5 }' out)
  [ "$actual" = "$expected" ] || { echo "expected $expected, but got $actual"; exit 1; }
}

repeat 'X -> g [X -> pi- pi+]\n' 500000 > events
expect_total '2000000 500000 1000000 500000' 'X -> pi+ pi-' 'X -> pi+ ...' 'X -> g X' 'X => g X'

echo "X -> $(repeat 'g ' 1000)" > events
expect_total '500500 0 1 1' 'X -> g g ...' 'X -> g ...' 'X -> g g ...'
