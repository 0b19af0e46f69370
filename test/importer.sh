#!/bin/sh
# Adds the package to a new project, and proves and runs the README's examples there. An importer
# proves the package's claims again, and can fail where the package's own proof passes.
set -eu
package=$PWD
project=$(mktemp -d)
trap 'rm -rf "$project"' EXIT
cd "$project"

# Prints the README's nth block of code in the given language.
block() {
  awk -v opening="\`\`\`$1" -v wanted="$2" '
    $0 == "```" { is_inside = 0 }
    is_inside
    $0 == opening && ++count == wanted { is_inside = 1 }
  ' "$package/README.md"
}

stet new . tool empty
stet add "$package" local/keylinks
for number in 1 2 3; do
  block stet $number > example.stet
  stet prove example.stet
  stet run example.stet > printed.txt
  block text $number | diff - printed.txt
done
