#!/bin/sh
# Builds the library for C, and runs the programs that call it. It runs in the package's folder.
set -eu

stet build --lib c washchart.stet -o dist/c
cc -O2 -c dist/c/washchart_rt.c -o dist/washchart_rt.o

# Usage: compile PROGRAM SOURCE...
compile() {
  program=$1
  shift
  cc -O2 -Wall -Wextra -Werror -Iinclude -isystem dist/c "$@" \
    dist/washchart_rt.o dist/c/libwashchart.a -pthread -o "dist/$program"
}

compile interface_test hosts/c/interface_test.c
dist/interface_test

compile damage_test hosts/c/damage_test.c
dist/damage_test

compile snapshot_test hosts/c/snapshot_test.c
dist/snapshot_test

compile wash_program_test hosts/c/wash_program_test.c hosts/c/wash_program.c hosts/c/hardware.c
dist/wash_program_test

compile random_days_test hosts/c/random_days_test.c hosts/c/wash_program.c hosts/c/hardware.c
dist/random_days_test

compile demo hosts/c/demo.c hosts/c/wash_program.c hosts/c/hardware.c
dist/demo > dist/demo.txt
grep -q 'The power is back' dist/demo.txt
grep -q 'The load is done' dist/demo.txt

compile large_test hosts/c/large_test.c
dist/large_test

compile queue_test hosts/c/queue_test.c
dist/queue_test

# The README's example has to do what its comments say.
sed -n '/^```c$/,/^```$/p' README.md | grep -v '^```' > dist/example.c
compile example -Wno-unused-parameter dist/example.c
test "$(dist/example | tr '\n' ,)" = 'heater on,heater off,heater on,heater off,beep,'
