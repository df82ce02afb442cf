#!/bin/sh
# The first example in README.md has to print just what README.md says that it does.
set -eu
mkdir -p tmp

# Prints the first block of code that's marked with this language.
first_block() {
  awk -v start="\`\`\`$1" 'inside && $0 == "```" { exit } inside { print } $0 == start { inside = 1 }' \
    README.md
}

first_block stet | sed 's|local/ponder|ponder|' > tmp/readme.stet
stet run tmp/readme.stet > tmp/readme.out
first_block text | diff - tmp/readme.out
