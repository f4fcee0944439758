#!/bin/sh
# Adds the library to another project, as a user would, and runs README.md's example there.
. "$(dirname "$0")/helpers.sh"

stet new analysis tool empty
cd analysis
stet add "$project" lab/decays
awk '/^```/ { is_code = ($0 == "```stet"); next } is_code' "$project/README.md" > src/main.stet
stet run src/main.stet > printed
diff - printed <<'END'
[0, 2, 1] true
[0, 4, 2, 3] via [1]
2 matches in 2 events
END
