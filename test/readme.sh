#!/bin/sh
# Runs each of the README's examples that's shown with its output, and compares what it prints.
set -eu

mkdir -p tmp
folder=$(mktemp -d tmp/readme.XXXXXX)
trap 'rm -r "$folder"' EXIT

block() {
  sed -n "/^## $1\$/,/^## /p" README.md | sed -n "/^\`\`\`$2\$/,/^\`\`\`\$/p" | sed '1d;$d'
}

for section in Collections Assignment 'Slots by tag' 'Breaking a cycle'; do
  # Inside its own project, the package is imported without a scope.
  block "$section" stet | sed 's|^import runtime/refcount|import refcount|' > "$folder/main.stet"
  block "$section" text > "$folder/expected"
  stet run "$folder/main.stet" > "$folder/actual"
  diff "$folder/expected" "$folder/actual"
done
