#!/bin/sh
# Tests the output and exit codes of the built program, $PROGRAM.
. "$(dirname "$0")/helpers.sh"

printf 'D+ D-\nK+ K-\npi+ pi-\n' > table
printf 'D+ -> pi+ K- pi+\nD- -> K+ pi- pi-\nD+ -> K+ pi+ pi-\n' > events
"$PROGRAM" events --conjugate table 'D+ -> K- pi+ pi+' > out
diff - out <<'END'
line 1, pattern 1: D+#0 -> K-#2 pi+#1 pi+#3
line 2, pattern 1 (conjugate): D-#0 -> K+#1 pi-#2 pi-#3
events read: 3
matches  conjugates  decays  events  pattern
      2           1       2       2  1: D+ -> K- pi+ pi+
END

code=0
echo 'D+ ->' | "$PROGRAM" - D+ > out 2> err || code=$?
[ "$code" = 1 ]
[ ! -s out ]
grep -qF "1:6: expected a particle's name" err

# A warning comes after the counts, even when both go to one place.
"$PROGRAM" events B0 > out 2>&1
diff - out <<'END'
events read: 3
matches  conjugates  decays  events  pattern
      0           0       0       0  1: B0
decays: warning: pattern 1: B0 is in no event
END

# A warning that can't be written doesn't change the exit code.
"$PROGRAM" events B0 > out 2> /dev/full

# Counts that can't be written get no warning.
code=0
"$PROGRAM" events B0 > /dev/full 2> err || code=$?
[ "$code" != 0 ]
[ "$(grep -c warning err)" = 0 ]
