# No call may ask for random bytes, as a Map or a Set does for its seed. This covers the code that
# no other test reaches.
set -eu

nm -u dist/c/libwashchart.a > dist/imports.txt
if grep washchart_stet_seed dist/imports.txt; then
  echo 'The library needs random bytes. Does it use a Map or a Set?' >&2
  exit 1
fi
