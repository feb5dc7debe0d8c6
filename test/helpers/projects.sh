# For scripts that try the package as a user does, from projects outside this one.

set -eu

package=$PWD
projects=$(mktemp -d)
trap 'rm -rf "$projects"' EXIT

fail() {
  echo "${PWD##*/}: $1" >&2
  cat "$projects/log" >&2
  exit 1
}

# Runs a command, and shows what it printed only if it fails.
run() { "$@" > "$projects/log" 2>&1 < /dev/null || fail "\`$*\` failed"; }

# Makes and enters the project $1, whose main program is on standard input.
new_project() {
  cd "$projects"
  run stet new "$1" tool empty
  cd "$1"
  run stet add "$package" you/strength
  cat > src/main.stet
}

expect_released() {
  run stet prove
  run stet prove --thorough
  run stet release -o out/program
}

# Expects the released program's output to begin with these lines.
expect_output() {
  run out/program
  [ "$(head -n $# "$projects/log")" = "$(printf '%s\n' "$@")" ] || fail "it should print: $*"
}
