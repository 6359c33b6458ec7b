#!/bin/sh
# Adds the package to a new project, as README.md says to, and releases six programs there:
# README.md's three examples, and the three callers here, which rely on the claims of every call.
# caller.stet was written before rules had conditions, and has to be released unchanged.
# A release proves the package's claims again, which takes minutes, so the gate doesn't run this.
set -eu

package=$(cd "$(dirname "$0")/.." && pwd)
scratch=$(mktemp -d)
trap 'rm -rf "$scratch"' EXIT

# Prints README.md's block of code that has this language and this number, counting from 1.
readme_block() {
  awk -v fence="\`\`\`$1" -v wanted="$2" '
    /^```/ { inside = ($0 == fence && ++seen == wanted); next }
    inside
  ' "$package/README.md"
}

stet new "$scratch/press" tool empty >/dev/null
cd "$scratch/press"
stet add "$package" house/tategaki

for example in 1 2 3; do
  readme_block stet $example >src/main.stet
  stet release
  out/main >"$scratch/printed"
  readme_block text $example | diff - "$scratch/printed"
done

release_caller() {
  sed 's|^import tategaki|import house/tategaki|' "$package/slow/$1" >src/main.stet
  stet release
}

release_caller caller.stet
test "$(out/main)" = "[1, 0, 102] 102 1"

release_caller conditional_caller.stet
test "$(out/main)" = "[1, 201, 2, 3, 4] 201 0
withdraw the other rule"

release_caller paging_caller.stet
test "$(out/main)" = "12, 3 pages, no あ"

echo "importer: passed."
