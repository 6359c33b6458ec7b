#!/bin/sh
# Adds the package to a new project, as README.md says to, and releases two programs there:
# README.md's example, and caller.stet, which relies on the claims of every call.
# A release proves the package's claims again, which takes minutes, so the gate doesn't run this.
set -eu

package=$(cd "$(dirname "$0")/.." && pwd)
scratch=$(mktemp -d)
trap 'rm -rf "$scratch"' EXIT

# Prints README.md's block of code in this language.
readme_block() {
  sed -n "/^\`\`\`$1\$/,/^\`\`\`\$/p" "$package/README.md" | grep -v '^```'
}

stet new "$scratch/press" tool empty >/dev/null
cd "$scratch/press"
stet add "$package" house/tategaki

readme_block stet >src/main.stet
stet release
out/main >"$scratch/printed"
readme_block text | diff - "$scratch/printed"

sed 's|^import tategaki|import house/tategaki|' "$package/slow/caller.stet" >src/main.stet
stet release
test "$(out/main)" = "[1, 0, 102] 102 1
201 0
withdraw the other rule"

echo "importer: passed."
