# Tests which tables the shorthand in washchart_rows.h compiles with. test/hosts.sh runs this, once
# it has built the library and extracted the README's example.
set -eu

# Usage: expect_refusal WHAT COMPILER... < SOURCE
expect_refusal() {
  what=$1
  shift
  if "$@" -w -fsyntax-only -Iinclude -Idist/c - 2> /dev/null; then
    echo "$* accepted $what" >&2
    exit 1
  fi
}

sed 's/WC_TRANSITIONS(transitions)/WC_TRANSITIONS(\&transitions[0])/' dist/example.c |
  expect_refusal "a pointer to the example's transitions" cc -x c
sed 's/WC_STATES(states)/WC_STATES(\&states[0])/' dist/example.c |
  expect_refusal "a pointer to the example's states" cc -x c

# Usage: program EXPRESSION
# Prints a program that gives the expression to $shorthand, and succeeds if that counts three rows.
program() {
  cat << END
#include "washchart_rows.h"
typedef $row Row;
Row rows[3], grid[2][3], *pointer = rows, *const fixed_pointer = rows, *pointers[3];
const Row const_rows[3] = {$a_row, $a_row, $a_row}, *pointer_to_const = const_rows;
extern Row unsized[];
$other_row other_table[3];
void *untyped = rows;
static struct { Row rows[3], *pointer; } holder;

#pragma GCC diagnostic ignored "-Wunused-parameter"
void washchart_Firmware_on_entry(washchart_Machine *machine, int64_t state) {}
void washchart_Firmware_on_exit(washchart_Machine *machine, int64_t state) {}
bool washchart_Firmware_check_guard(washchart_Machine *machine, int64_t guard) { return true; }
void washchart_Firmware_run_action(washchart_Machine *machine, int64_t action) {}

size_t count(Row parameter[], const Row sized_parameter[3], Row (*whole)[3]) {
  (void)holder;
  return $shorthand($1).size;
}

int main(void) { return count(rows, rows, &rows) != 3; }
END
}

# Usage: check_shorthand COMPILER...
# However a table is held, the shorthand counts its rows with no warning, or else doesn't compile.
check_shorthand() {
  for table in rows const_rows '(rows)' 'grid[1]' holder.rows '*whole'; do
    program "$table" | "$@" -Wall -Werror -Iinclude -isystem dist/c - \
      -x none dist/washchart_rt.o dist/c/libwashchart.a -pthread -o dist/counted
    dist/counted
  done

  for table in pointer fixed_pointer pointer_to_const untyped holder.pointer '&rows' 'rows + 1' \
    parameter sized_parameter whole unsized grid pointers other_table NULL; do
    program "$table" | expect_refusal "$shorthand($table)" "$@"
  done
}

for compiler in 'cc -x c -std=c99 -pedantic -Wextra' 'c++ -x c++'; do
  shorthand=WC_STATES row=washchart_State other_row=washchart_Transition
  a_row='WC_SIMPLE("idle", 0)'
  check_shorthand $compiler

  shorthand=WC_TRANSITIONS row=washchart_Transition other_row=washchart_State
  a_row='{WC_ON(0, 0), WC_STAY}'
  check_shorthand $compiler
done
