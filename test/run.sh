#!/bin/sh
# Tests the built program, $PROGRAM, on real files. It runs in an empty folder.
set -eu

cat > table <<'TABLE'
input temperature 17..20 step 0.5
actions off low
fallback off
temperature,actions
17,low
18,off low
20,off
TABLE

"$PROGRAM" build table -o image > report
grep -q '^Longest lookup:  1 test,' report

# A state with no acceptable action stops the build, and leaves the old image.
cp image before
code=0
{ cat table; echo '19,'; } | "$PROGRAM" build - -o image 2> error || code=$?
[ "$code" = 1 ]
grep -q 'line 8: no action is acceptable for temperature=19.0' error
cmp image before

# A table that comes by standard input isn't replaced by its own image.
cp table original
code=0
"$PROGRAM" build - -o table < table 2> error || code=$?
cmp table original
[ "$code" = 2 ]

# An image that's sent to standard output has nothing after it, and the report still shows.
"$PROGRAM" build table -o /dev/stdout 2> piped_report | cat > piped
"$PROGRAM" build table -o /dev/fd/1 2> redirected_report > redirected
cmp piped image
cmp redirected image
cmp piped_report report
cmp redirected_report report
