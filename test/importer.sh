#!/bin/sh
# Adds the package to a new project, and proves and runs the README's example there. An importer
# proves the package's claims again, and can fail where the package's own proof passes.
set -eu
package=$PWD
project=$(mktemp -d)
trap 'rm -rf "$project"' EXIT
cd "$project"

# Prints the README's block of code in the given language.
block() { sed -n "/^\`\`\`$1\$/,/^\`\`\`\$/p" "$package/README.md" | grep -v '^```'; }

stet new . tool empty
stet add "$package" local/keylinks
block stet > example.stet
stet prove example.stet
stet run example.stet > printed.txt
block text | diff - printed.txt
