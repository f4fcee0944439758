#!/bin/sh
# Runs the built program on searches that should take a few seconds each.
. "$(dirname "$0")/helpers.sh"

# This limits processor time, so that a busy machine doesn't matter.
seconds=20

# Checks how many matches a pattern has in one event. They all have to be of one decay.
expect_quick() {
  echo "$2" > events
  (ulimit -t $seconds; "$PROGRAM" events --counts "$3" > out 2> err) ||
    { echo "failed, or took over $seconds s: $3" | cut -c 1-200; cat err; exit 1; }
  actual=$(awk 'END { print $1, $2, $3, $4 }' out)
  [ "$actual" = "$1 0 1 1" ] || { echo "expected $1 0 1 1, but got $actual: $3"; exit 1; }
}

for pions in 300 3000; do
  top="[t -> [W+ -> mu+ nu] [b -> $(repeat '[pi0 -> gamma gamma] ' $pions)]]"
  expect_quick 608400 "pp -> $top $(repeat 'pi+ pi- ' 40)" \
    'pp => [t => mu+ nu ...] pi+ pi+ pi- pi- ...'
done

big="[jet -> $(repeat 'pi+ pi- ' 16)]"
small="[jet -> $(repeat 'pi+ pi- ' 3)]"
for arrow in '=>' '->'; do
  jet="[jet $arrow pi+ pi+ pi+ pi- pi- pi- ...]"
  expect_quick 313600 "Z -> $big $small" "Z -> $jet $jet"
  expect_quick 313600 "Z -> $small $big" "Z -> $jet $jet"
done

expect_quick 45451 "X -> $(repeat 'gamma ' 302)" "X -> $(repeat 'gamma ' 300) ..."

# A search's time should follow the size of its event plus that of its matches. Each case below
# takes a fraction of a second if it does, and far longer if the work is multiplied by anything else.
seconds=5

# A decay with extras is searched differently in each of these styles.
styles='direct limited deep'
decay() {
  case $1 in
    direct) echo "$2 -> $3 ..." ;;
    limited) echo "$2 -> $3 ... only g a h" ;;
    deep) echo "$2 => $3 ..." ;;
  esac
}

# One daughter holds all the choice, wherever it is among its siblings.
large="[a -> $(repeat 'g ' 500)]"
small='[a -> g g]'
for outer in $styles; do
  for inner in $styles; do
    place="[$(decay $inner a 'g g')]"
    expect_quick 124750 "X -> $large $small" "$(decay $outer X "$place $place")"
    expect_quick 124750 "X -> $small $large $small" "$(decay $outer X "$place $place $place")"
    expect_quick 124750 "X -> [a -> g g c] $large" "$(decay $outer X "$place [a -> g g c ...]")"
  done
done

# A sub-decay has many extras, and its siblings have many choices. One may compete with it.
large="[a -> c $(repeat 'h ' 50000)]"
for outer in $styles; do
  for inner in $styles; do
    place="[$(decay $inner a c)]"
    expect_quick 44850 "X -> $large $(repeat 'g ' 300)" "$(decay $outer X "$place g g")"
    expect_quick 44850 "X -> a $large $(repeat 'g ' 300)" "$(decay $outer X "g a g $place")"
  done
done

# There are many identical daughters, and one to spare. They may be sub-decays, be written among
# others, or have siblings that compete with each other.
rivals='[a -> b] [a -> b ...]'
for outer in $styles; do
  for one in g '[a -> g]'; do
    expect_quick 601 "X -> $(repeat "$one " 601)" "$(decay $outer X "$(repeat "$one " 600)")"
    expect_quick 601 "X -> $(repeat "$one c " 600) $one" \
      "$(decay $outer X "$(repeat "c $one " 600)")"
  done

  expect_quick 1803 "X -> [a -> b] [a -> b c] [a -> b] $(repeat 'g ' 601)" \
    "$(decay $outer X "$(repeat 'g ' 300) $rivals $(repeat 'g ' 300)")"
done
