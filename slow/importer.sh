#!/bin/sh
# Proves three programs as projects of their own that add this package. An importer proves its
# lemmas for numbers of any size, so one can pass here and still fail there. It takes minutes.
set -eu

package=$(cd "$(dirname "$0")/.." && pwd)
work=$(mktemp -d)
trap 'rm -rf "$work"' EXIT

cd "$work"
stet new host tool empty
cd host
stet add "$package" desk/mooring
echo '  may use Random.bytes' >> package.stet
for program in demo/main.stet bench/desk.stet test/filters.stet; do
  sed 's|^import mooring|import desk/mooring|' "$package/$program" > src/main.stet
  stet prove
done

stet prove deps
