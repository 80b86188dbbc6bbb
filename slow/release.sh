#!/bin/sh
# Adds the package to a new project, as README.md says, and proves and releases checkouts there.
# Run it from the project's top. It takes about a minute.
set -eu

package=$PWD
scratch=$(mktemp -d)
trap 'rm -rf "$scratch"' EXIT

# What a caller has to prove depends on what it calls.
for name in $(sed -n 's/^pub fn \([a-z_]*\).*/\1/p' vouchers.stet); do
  grep -q "vouchers\.$name(" slow/every_call.stet || { echo "Nothing calls $name."; exit 1; }
done

# A user's machine has none of this one's proofs.
export STET_CACHE="$scratch/cache"
stet new "$scratch/checkout" tool empty
cd "$scratch/checkout"
stet add "$package" shop/vouchers

# Releases src/main.stet, and checks the first line that it prints.
ships() {
  stet prove
  stet release -o out/checkout
  out/checkout > printed
  test "$(head -n 1 printed)" = "$1"
}

awk '/^```$/ && inside { exit } inside { print } /^```stet$/ { inside = 1 }' "$package/README.md" \
  > src/main.stet
ships "70000 off, 300000 to pay"

sed 's|^import vouchers|import shop/vouchers|' "$package/slow/every_call.stet" > src/main.stet
ships "30000 17400 48000 17400"
echo "Both checkouts were released."
