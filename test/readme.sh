#!/bin/sh
# Runs README.md's first example in a new project, and compares what it prints with the page.

set -eu
package=$PWD
project=$(mktemp -d)
trap 'rm -rf "$project"' EXIT
cd "$project"

first_block() {
  awk -v fence="\`\`\`$1" '/^```/ { inside = $0 == fence && !seen++; next } inside' "$package/README.md"
}

stet new trial tool empty
cd trial
stet add "$package" graphs/planted
first_block stet > src/main.stet
stet run > printed
first_block text | diff - printed
