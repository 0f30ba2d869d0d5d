#!/bin/sh
# Adds the package to a new program, which is the README's example. It has to print what the README
# shows, and pass `stet prove`, which a claim in the package can break for importers alone.
set -eu

package=$PWD
scratch=$(mktemp -d)
trap 'rm -rf "$scratch"' EXIT

block() { sed -n "/^\`\`\`$1\$/,/^\`\`\`\$/p" "$package/README.md" | grep -v '^```'; }

stet new "$scratch/user" tool empty
cd "$scratch/user"
stet add "$package" choice/regret
rm -f src/main.tests
block stet > src/main.stet
block text > "$scratch/expected"

stet run src/main.stet > "$scratch/printed"
diff "$scratch/expected" "$scratch/printed"
stet prove
