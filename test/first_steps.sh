#!/bin/sh
# Follows "Start here" in README.md, in an empty project. `stet add` proves the package's guards in
# its own way, so it can refuse code that `stet prove` and `stet release` accept.
#
# Usage: test/first_steps.sh [DIR], to make the project in DIR and keep it.
set -eu

package=$(cd "$(dirname "$0")/.." && pwd)
scratch=$(mktemp -d)
trap 'rm -rf "$scratch"' EXIT
project=${1:-$scratch/project}

# Runs a newcomer's command, which has to exit with 0 and report no error.
step() {
  status=0
  "$@" >"$scratch/said" 2>&1 || status=$?
  if [ "$status" -ne 0 ] || grep -qi -e 'error' -e 'not proved' "$scratch/said"; then
    cat "$scratch/said" >&2
    echo "A newcomer would meet an error from: $* (exit status $status)" >&2
    exit 1
  fi
}

# Prints README.md's first block of code in this language.
shown() {
  sed -n '/^```'"$1"'$/,/^```$/{/^```$/q;/^```/!p;}' "$package/README.md"
}

step stet new "$project" tool empty
cd "$project"

name=$(shown sh | sed -n 's|^stet add PATH/TO/THIS/FOLDER ||p')
step stet add "$package" "$name"

shown stet >src/main.stet
step stet build
step tmp/main
shown text | diff -u - "$scratch/said"
