# What the scripts share. Each of them reads this file first.
examples=$(dirname "$0")/../examples
mazoyer=$examples/mazoyer.txt

fail() {
  echo "$*"
  exit 1
}

# Runs the program with these arguments, and leaves its results in the files out and err, and $code.
run() {
  code=0
  "$PROGRAM" "$@" > out 2> err || code=$?
}

expect_exit() {
  expected=$1
  shift
  run "$@"
  [ "$code" = "$expected" ] || fail "$*: expected exit code $expected, but got $code: $(cat out err)"
}

# Expects some line of the output to begin with this pattern.
expect_line() {
  expected=$1
  shift
  run "$@"
  grep -q "^$expected" out || fail "$*: $(head -n 4 out)"
}

# Prints this file's entries, one to a line.
list_entries() { grep -v '^#' "$1" | tr ',' '\n' | sed 's/^ *//; /^$/d'; }

# Prints Mazoyer's table, or else the named file, with this entry typed in place of its own.
slipped() { sed "s/$(echo "${1% -> *}" | sed 's/\./\\./g') -> ./$1/" "${2:-$mazoyer}"; }
