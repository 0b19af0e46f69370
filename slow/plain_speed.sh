#!/bin/sh
# Checks that plain searches give the same answers as before there were any settings, in no more
# instructions. It counts in a project that adds the package, since the compiler may inline less
# there than in the package's own benchmark. Run it from the package's top. It needs valgrind.
set -eu
before_settings=044ff7c
package=$PWD
work=$(mktemp -d)
trap 'rm -rf "$work"' EXIT

# Runs test/plain_shop.stet in a new project of the given name, which adds the given package.
measure() {
  mkdir "$work/$1"
  cd "$work/$1"
  stet new . tool empty
  stet add "$2" local/keylinks
  sed 's|^import keylinks|import local/keylinks|' "$package/test/plain_shop.stet" > shop.stet
  stet build shop.stet -o shop
  valgrind -q --tool=callgrind --callgrind-out-file=counts ./shop > answers.txt
}

instructions() { awk '$1 == "summary:" { print $2 }' "$work/$1/counts"; }

mkdir "$work/old_package"
git archive $before_settings | tar -x -C "$work/old_package"
measure before "$work/old_package"
measure now "$package"
diff "$work/before/answers.txt" "$work/now/answers.txt"
echo "$(instructions before) instructions before there were settings, and $(instructions now) now"
[ "$(instructions now)" -le "$(instructions before)" ]
