#!/bin/sh
# Builds the library for C, and runs the programs that call it. It runs in the package's folder.
set -eu

stet build --lib c washchart.stet -o dist/c
cc -O2 -c dist/c/washchart_rt.c -o dist/washchart_rt.o

# No call may ask for random bytes, as a Map or a Set does for its seed. This covers the code that
# no test below reaches.
nm -u dist/c/libwashchart.a > dist/imports.txt
if grep washchart_stet_seed dist/imports.txt; then
  echo 'The library needs random bytes. Does it use a Map or a Set?' >&2
  exit 1
fi

# Usage: compile PROGRAM SOURCE...
# The program gets no random bytes, unless `system` has been emptied.
system=test/support/no_random_bytes.c
compile() {
  program=$1
  shift
  cc -O2 -Wall -Wextra -Werror -Iinclude -Isample -Itest/support -isystem dist/c "$@" $system \
    dist/washchart_rt.o dist/c/libwashchart.a -pthread -o "dist/$program"
}

compile interface_test test/library/interface_test.c
dist/interface_test

compile damage_test test/library/damage_test.c
dist/damage_test

compile snapshot_test test/library/snapshot_test.c
dist/snapshot_test

compile wash_program_test test/sample/wash_program_test.c sample/wash_program.c sample/hardware.c
dist/wash_program_test

compile random_days_test test/sample/random_days_test.c sample/wash_program.c sample/hardware.c
dist/random_days_test

compile demo sample/demo.c sample/wash_program.c sample/hardware.c
dist/demo > dist/demo.txt
grep -q 'The power is back' dist/demo.txt
grep -q 'The load is done' dist/demo.txt

# It prints just the same on a system that does have random bytes.
(system= && compile demo sample/demo.c sample/wash_program.c sample/hardware.c)
dist/demo | cmp - dist/demo.txt

compile large_test test/library/large_test.c
dist/large_test

compile queue_test test/library/queue_test.c
dist/queue_test

# The README's example has to do what its comments say.
sed -n '/^```c$/,/^```$/p' README.md | grep -v '^```' > dist/example.c
compile example -Wno-unused-parameter dist/example.c
usual_output='heater on,heater off,heater on,heater off,beep,'
test "$(dist/example | tr '\n' ,)" = "$usual_output"

compile example_test -Wno-unused-parameter -Idist test/library/example_test.c
dist/example_test > /dev/null

# Usage: example_with ROWS
# Adds rows to the example's transitions, and prints what it then says.
example_with() {
  sed "s/action = BEEP},/& $1/" dist/example.c > dist/longer.c
  compile longer -Wno-unused-parameter dist/longer.c && dist/longer 2>&1 | tr '\n' ,
}

six_rows=$(printf '{WC_ON(DONE, %s), WC_TO(WASH)}, ' 10 11 12 13 14 15)
test "$(example_with "$six_rows")" = "$usual_output"
example_with "$six_rows {WC_ON(DONE, 15), WC_TO(WASH)}" |
  grep -q '^transition 9 from state 5 "done" is hidden by transition 8,'

example_with '{WC_TO(DONE)}' | grep -q '^transition 3 has no trigger'
example_with '{.source = WASH, WC_TO(DONE)}' | grep -q '^transition 3 has no trigger'
test "$(example_with '{WC_ON(WASHER, PAUSE), WC_TO(DONE)}')" = "$usual_output"

sh test/library/shorthand_test.sh
