# How the scripts compile a program against the library, which test/hosts.sh has built in dist/.

# Usage: compile PROGRAM SOURCE...
# Makes dist/PROGRAM, which will find that the system has no random bytes.
compile() {
  compile_with_random_bytes "$@" test/support/no_random_bytes.c
}

# Usage: compile_with_random_bytes PROGRAM SOURCE...
compile_with_random_bytes() {
  program=$1
  shift
  cc -O2 -Wall -Wextra -Werror -Iinclude -Idist -Isample -Itest/support -isystem dist/c "$@" \
    dist/washchart_rt.o dist/c/libwashchart.a -pthread -o "dist/$program"
}
