#!/bin/sh
# Runs the README's examples of collections and of assignment, and compares what each prints with
# what the README shows.
set -eu

mkdir -p tmp
folder=$(mktemp -d tmp/readme.XXXXXX)
trap 'rm -r "$folder"' EXIT

block() {
  sed -n "/^## $1\$/,/^## /p" README.md | sed -n "/^\`\`\`$2\$/,/^\`\`\`\$/p" | sed '1d;$d'
}

for section in Collections Assignment; do
  # Inside its own project, the package is imported without a scope.
  block "$section" stet | sed 's|^import runtime/refcount|import refcount|' > "$folder/main.stet"
  block "$section" text > "$folder/expected"
  stet run "$folder/main.stet" > "$folder/actual"
  diff "$folder/expected" "$folder/actual"
done
