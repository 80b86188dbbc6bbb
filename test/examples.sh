#!/bin/sh
# Runs each example in README.md, in a new project that adds the package as that page says. Each
# line that it prints has to match the comment beside its `Console.print`.
set -eu

package=$PWD
scratch=$(mktemp -d)
trap 'rm -rf "$scratch"' EXIT

cd "$scratch"
awk '/^```$/ { file = "" } file { print > file } /^```stet$/ { file = "example-" ++count }' \
  "$package/README.md"

stet new checkout tool empty
cd checkout
stet add "$package" shop/vouchers

for example in ../example-*; do
  cp "$example" src/main.stet
  sed -n 's|^ *Console\.print(.*)  // ||p' src/main.stet > expected
  test -s expected
  stet run src/main.stet > printed
  diff expected printed
done
