# For scripts that meet the package as a user does. Sourcing this adds it to a new project, as
# README.md says to, and goes there.
set -eu

package=$(cd "$(dirname "$0")/.." && pwd)
scratch=$(mktemp -d)
trap 'rm -rf "$scratch"' EXIT

stet new "$scratch/press" tool empty >/dev/null
cd "$scratch/press"
stet add "$package" house/tategaki

# Prints README.md's block of code that has this language and this number, counting from 1.
readme_block() {
  awk -v fence="\`\`\`$1" -v wanted="$2" '
    /^```/ { inside = ($0 == fence && ++seen == wanted); next }
    inside
  ' "$package/README.md"
}

# Releases the program on standard input, and checks that it prints exactly these lines.
release_prints() {
  cat >src/main.stet
  stet release
  out/main >"$scratch/printed"
  printf '%s\n' "$@" | diff - "$scratch/printed"
}
