#!/bin/sh
# Runs each of the README's examples, and compares what it prints with the output below it.
set -eu

mkdir -p tmp
folder=$(mktemp -d tmp/readme.XXXXXX)
trap 'rm -r "$folder"' EXIT

# Prints the nth block of this language.
block() {
  awk -v fence="\`\`\`$1" -v n="$2" '
    $0 == "```" { inside = 0 }
    inside { print }
    $0 == fence && ++seen == n { inside = 1 }
  ' README.md
}

examples=$(grep -c '^```stet$' README.md)
for n in $(seq "$examples"); do
  # Inside its own project, the package is imported without a scope.
  block stet "$n" | sed 's|^import runtime/refcount|import refcount|' > "$folder/main.stet"
  block text "$n" > "$folder/expected"
  stet run "$folder/main.stet" > "$folder/actual"
  diff "$folder/expected" "$folder/actual"
done
