#!/bin/sh
# Follows the README as a user would: adds the package to a new program, releases that, and runs it.
set -eu
. test/importing.inc

# Prints the README's block in this language.
block() { sed -n "/^\`\`\`$1\$/,/^\`\`\`\$/p" "$package/README.md" | grep -v '^```'; }

block stet > src/main.stet
block text > expected.txt
release
out/main | diff expected.txt -
