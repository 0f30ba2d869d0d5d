#!/bin/sh
# Adds the package to a new program, which is each of the README's examples in turn. It has to print
# what the README shows, and pass `stet prove`, which a claim in the package can break for importers
# alone.
set -eu

package=$PWD
scratch=$(mktemp -d)
trap 'rm -rf "$scratch"' EXIT

# Prints the README's block number $2 in language $1.
block() {
  awk -v fence="\`\`\`$1" -v wanted="$2" '
    /^```/ { inside = $0 == fence && ++seen == wanted; next }
    inside
  ' "$package/README.md"
}

stet new "$scratch/user" tool empty
cd "$scratch/user"
stet add "$package" choice/regret
rm -f src/main.tests

for example in 1 2 3; do
  block stet "$example" > src/main.stet
  block text "$example" > "$scratch/expected"
  stet run src/main.stet > "$scratch/printed"
  diff "$scratch/expected" "$scratch/printed"
  stet prove
done
