# The demo finishes its load after a power cut, whether or not the system has random bytes.
set -eu
. test/support/compile.sh

compile demo sample/*.c
dist/demo > dist/demo.txt
grep -q 'The power is back' dist/demo.txt
grep -q 'The load is done' dist/demo.txt

compile_with_random_bytes demo sample/*.c
dist/demo | cmp - dist/demo.txt
