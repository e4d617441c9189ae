#!/bin/sh
# A step must be a small amount of work, or --steps wouldn't limit how long a run takes. So each
# thing that the input can make long is made so, and is then used in a loop that never ends.
# Each case takes under a second, and would take minutes if the length went uncounted.
set -eu

n=200000
many() { awk -v n=$n -v item="$1" -v between="$2" \
  'BEGIN { for (i = 0; i < n; i++) printf (i ? between : "") item, i }'; }

failed=0

# Takes a title, statements to repeat, and the rest of the program.
expect_stop() {
  printf 'routine f(p) {\nlocal a %s\ntop:\n%s\ngoto top\n}\n%s\nsample f(0)\n' $n "$2" "$3" > in
  timeout 30 "$PROGRAM" in --samples 0 --steps 20000000 > out || true
  grep -q '^# big: f(0) is skipped: it ran out of steps' out || { echo "not stopped: $1"; failed=1; }
}

# Takes a name, parameters and statements.
routine() { printf 'routine %s(%s) {\n%s\n}' "$1" "$2" "$3"; }

name=$(many 'n%d' '')
expect_stop 'a long fill' "fill [p], 0, $n" ''
expect_stop 'a long copy' "copy a, [p], $n
copy [p], a, $n" ''
expect_stop 'a large frame' 'call g()' "$(routine g '' "local b $n
return")"
expect_stop 'many arguments' "call g($(many %d ', '))" "$(routine g "$(many x%d ', ')" return)"
expect_stop 'many variables' 'call g()' "$(routine g '' "return
$(many 'x%d = 0' '\n')
return")"
expect_stop 'many results' 'call g()' "$(routine g '' "return $(many %d ', ')")"
expect_stop 'many results that are kept' "$(many p ', ') = call g()" \
  "$(routine g '' "return $(many %d ', ')")"
expect_stop "a routine's long name" "call $name()" "$(routine "$name" '' return)"
expect_stop "a variable's or a label's long name" "$name = 1
goto $name
$name:" ''

exit $failed
