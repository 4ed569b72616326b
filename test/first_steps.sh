#!/bin/sh
# Follows "Start here" in README.md, in an empty project. `stet add` proves the package's guards in
# its own way, so it can refuse code that `stet prove` and `stet release` accept.
#
# Usage: test/first_steps.sh [DIR], to make the project in DIR and keep it.
set -eu

package=$(cd "$(dirname "$0")/.." && pwd)
scratch=$(mktemp -d)
trap 'rm -rf "$scratch"' EXIT
project=${1:-$scratch/project}

# Runs a newcomer's command, which has to exit with 0 and report no error.
step() {
  status=0
  "$@" >"$scratch/said" 2>&1 || status=$?
  if [ "$status" -ne 0 ] || grep -qi -e 'error' -e 'not proved' "$scratch/said"; then
    cat "$scratch/said" >&2
    echo "A newcomer would meet an error from: $* (exit status $status)" >&2
    exit 1
  fi
}

step stet new "$project" tool empty
cd "$project"

name=$(sed -n 's|.*`stet add PATH/TO/THIS/FOLDER \([^`]*\)`.*|\1|p' "$package/README.md")
step stet add "$package" "$name"

# The first example.
sed -n '/^```stet$/,/^```$/{/^```$/q;/^```stet$/!p;}' "$package/README.md" >src/main.stet
step stet build
step tmp/main
diff -u - "$scratch/said" <<END
hour 17: 65 from pool to store(1)
hour 30: 64 from pool to store(1)
hour 43: 64 from pool to store(1)
floor 6, return level 68, ceiling 131
END
