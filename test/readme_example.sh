#!/bin/sh
# Follows the README as a user would: adds the package to a new program, releases that, and runs it.
set -eu
. test/importing.inc

# `block stet 2` prints the README's second block in that language.
block() {
  awk -v fence="\`\`\`$1" -v wanted="$2" '
    $0 == "```" { is_inside = 0 }
    is_inside { print }
    $0 == fence { is_inside = ++seen == wanted }
  ' "$package/README.md"
}

block stet 1 > src/main.stet
block text 1 > expected.txt
release
out/main | diff expected.txt -

# The other examples aren't released afresh, so they can reuse the package's proofs from above.
for example in 2 3 4; do
  block stet $example > src/main.stet
  block text $example > expected.txt
  stet release
  out/main | diff expected.txt -
done

# The last one shows the quick ways to edit an overlay, so it mustn't have a slow one.
if stet check 2>&1 | grep slow-guard; then exit 1; fi
