#!/bin/sh
# Adds the package to a new project, as README.md says, and proves and releases a checkout there.
# Run it from the project's top. It takes some minutes.
set -eu

package=$PWD
project=$(mktemp -d)
trap 'rm -rf "$project"' EXIT
cd "$project"
stet new . tool empty
stet add "$package" shop/vouchers

# Releases src/main.stet, and checks the first line that it prints.
ships() {
  stet prove
  stet release -o out/checkout
  out/checkout > printed
  test "$(head -n 1 printed)" = "$1"
}

awk '/^```$/ && inside { exit } inside { print } /^```stet$/ { inside = 1 }' "$package/README.md" \
  > src/main.stet
ships "70000 off, 300000 to pay"
echo "The checkout was released."
