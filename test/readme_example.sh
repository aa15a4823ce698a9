#!/bin/sh
# Follows the README as a user would: adds the package to a new program, releases that, and runs it.
set -eu

package=$PWD
program=$(mktemp -d)
trap 'rm -rf "$program"' EXIT

# Prints the README's block in this language.
block() { sed -n "/^\`\`\`$1\$/,/^\`\`\`\$/p" "$package/README.md" | grep -v '^```'; }

cd "$program"
mkdir src
cp "$package/package.stet" .
block stet > src/main.stet
block text > expected.txt

stet add "$package" video/overlays
stet release --fresh
out/main | diff expected.txt -

# An importer searches for the package's proofs again, with none of our saved ones and among its own
# code. One that only just passes here may be lost in the next program.
if [ -e proofs/found ]; then
  echo "These proofs took a long search, so split them or add steps:" $(ls proofs/found)
  exit 1
fi
