#!/bin/sh
# Runs each example in README.md from a user's project, and compares what it prints with the block of
# text that follows it.
set -e

package=$(pwd)
project=$(mktemp -d)
trap 'rm -rf "$project"' EXIT
cd "$project"
stet new . tool empty
stet add "$package" dsp/spectrum

# Prints the README's block number $2, of those in the language $1.
block() {
  awk -v fence="\`\`\`$1" -v wanted="$2" '
    $0 == fence { is_inside = (++count == wanted); next }
    $0 == "```" { is_inside = 0 }
    is_inside
  ' "$package/README.md"
}

count=$(grep -c '^```stet$' "$package/README.md")
for number in $(seq "$count"); do
  block stet "$number" > src/main.stet
  stet run src/main.stet > printed.txt
  block text "$number" | diff - printed.txt
done
