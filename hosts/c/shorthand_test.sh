# Tests which tables the shorthand in washchart_rows.h compiles with. test/hosts.sh runs this, once
# it has built the library and extracted the README's example.
set -eu

# Usage: expect_refusal WHAT COMPILER... < SOURCE
expect_refusal() {
  what=$1
  shift
  if "$@" -w -fsyntax-only -Iinclude -Idist/c - 2> /dev/null; then
    echo "$* accepted $what" >&2
    exit 1
  fi
}

sed 's/WC_TRANSITIONS(transitions)/WC_TRANSITIONS(\&transitions[0])/' dist/example.c |
  expect_refusal "a pointer to the example's transitions" cc -x c
sed 's/WC_STATES(states)/WC_STATES(\&states[0])/' dist/example.c |
  expect_refusal "a pointer to the example's states" cc -x c
