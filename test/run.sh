#!/bin/sh
# Tests the output and exit codes of the built program, $PROGRAM.
set -eu

folder=$(mktemp -d)
trap 'rm -rf "$folder"' EXIT
cd "$folder"

printf 'D+ D-\nK+ K-\npi+ pi-\n' > table
printf 'D+ -> pi+ K- pi+\nD- -> K+ pi- pi-\nD+ -> K+ pi+ pi-\n' > events
"$PROGRAM" events --conjugate table 'D+ -> K- pi+ pi+' > out
diff - out <<'END'
line 1, pattern 1: D+#0 -> K-#2 pi+#1 pi+#3
line 2, pattern 1 (conjugate): D-#0 -> K+#1 pi-#2 pi-#3
events read: 3
matches  conjugates  decays  events  pattern
      2           1       2       2  1: D+ -> K- pi+ pi+
END

code=0
echo 'D+ ->' | "$PROGRAM" - D+ > out 2> err || code=$?
[ "$code" = 1 ]
[ ! -s out ]
grep -qF "1:6: expected a particle's name" err
