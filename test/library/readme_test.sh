# README.md's example, just as it's written, has to do what its comments say.
set -eu
. test/support/compile.sh

compile example -Wno-unused-parameter dist/example.c
dist/example > dist/example.txt
printf '%s\n' 'heater on' 'heater off' 'heater on' 'heater off' beep | diff - dist/example.txt
