#!/bin/sh
# Adds the package to a new program, as a user would, and runs the README's examples there.
set -e

package=$(pwd)
dir=$(mktemp -d)
trap 'rm -rf "$dir"' EXIT

# Prints the README's nth block of code in this language.
readme_block() {
  awk -v fence="\`\`\`$1" -v n="$2" \
    'inside && /^```/ { exit } inside; $0 == fence && ++seen == n { inside = 1 }' \
    "$package/README.md"
}

stet new "$dir/user" tool empty
cd "$dir/user"
stet add "$package" local/axes
for example in 1 2 3 4; do
  readme_block stet "$example" > src/main.stet
  readme_block text "$example" > "$dir/expected"
  stet run > "$dir/printed"
  diff "$dir/expected" "$dir/printed"

  # The example has no claims, so any that are proved here are the package's.
  stet prove > "$dir/verdict" 2>&1 || { cat "$dir/verdict"; exit 1; }
  if grep '^Proved' "$dir/verdict"; then
    echo "An importer has to prove the package again. Does a pub function have a proved require?"
    exit 1
  fi
done
