#!/bin/sh
# Builds the library for C, and runs each test in test/library/ and test/sample/. It runs in the
# package's folder, and stops at the first test that fails.
set -eu
. test/support/compile.sh

stet build --lib c washchart.stet -o dist/c
cc -O2 -c dist/c/washchart_rt.c -o dist/washchart_rt.o

# Several tests use README.md's example.
sed -n '/^```c$/,/^```$/p' README.md | grep -v '^```' > dist/example.c

# Usage: run_c_test TEST OTHER_SOURCE...
run_c_test() {
  echo "$1"
  name=$(basename "$1" .c)
  compile "$name" "$@"
  "dist/$name"
}

for test in test/library/*_test.c; do
  run_c_test "$test"
done

for test in test/sample/*_test.c; do
  run_c_test "$test" test/sample/loads.c sample/wash_program.c sample/hardware.c
done

for test in test/library/*_test.sh test/sample/*_test.sh; do
  echo "$test"
  sh "$test"
done
