#!/bin/sh
# Runs the README's example of collections, and compares what it prints with what the README shows.
set -eu

mkdir -p tmp
folder=$(mktemp -d tmp/readme.XXXXXX)
trap 'rm -r "$folder"' EXIT

block() {
  sed -n '/^## Collections$/,/^## /p' README.md | sed -n "/^\`\`\`$1\$/,/^\`\`\`\$/p" | sed '1d;$d'
}

# Inside its own project, the package is imported without a scope.
block stet | sed 's|^import runtime/refcount|import refcount|' > "$folder/main.stet"
block text > "$folder/expected"
stet run "$folder/main.stet" > "$folder/actual"
diff "$folder/expected" "$folder/actual"
