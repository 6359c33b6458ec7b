#!/bin/sh
# Releases seven programs that import the package: README.md's three examples, and the four callers
# here, which rely on the claims of every call.
# caller.stet was written before rules had conditions, and has to be released unchanged.
# A release proves the package's claims again, which takes minutes, so the gate doesn't run this.
. "$(dirname "$0")/project.sh"

for example in 1 2 3; do
  readme_block stet $example | release_prints "$(readme_block text $example)"
done

caller() { sed 's|^import tategaki|import house/tategaki|' "$package/slow/$1"; }

caller caller.stet | release_prints "[1, 0, 102] 102 1"
caller conditional_caller.stet | release_prints "[1, 201, 2, 3, 4] 201 0" "withdraw the other rule"
caller paging_caller.stet | release_prints "12, 3 pages, no あ"
caller piece_caller.stet | release_prints "[7, 7, 101, 7] [7, 101]"

echo "importer: passed."
