#!/bin/sh
# Takes README.md's first steps as a machine does that has never seen the package, and again with
# the cache that leaves. Then proves all the claims there. A user's copy has no proofs/, so this
# finds a proof that only passes with the author's cache or saved searches.
set -eu

package=$(cd "$(dirname "$0")/.." && pwd)
scratch=$(mktemp -d)
trap 'rm -rf "$scratch"' EXIT
export STET_CACHE="$scratch/cache"

"$package/test/first_steps.sh"
"$package/test/first_steps.sh" "$scratch/second"
cd "$scratch/second"
stet prove deps
