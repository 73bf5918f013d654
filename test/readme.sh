#!/bin/sh
# Runs README.md's example in a new program, as it says to, and expects what it says is printed.
set -e

package=$PWD
folder=$(mktemp -d)
trap 'rm -rf "$folder"' EXIT
cd "$folder"

# Prints what's inside README.md's fenced block of one language.
block() {
  sed -n "/^\`\`\`$1\$/,/^\`\`\`\$/p" "$package/README.md" | sed '1d;$d'
}

stet new grader tool empty
cd grader
stet add "$package" lab/flakes
block stet > src/main.stet
stet run > "$folder/printed"
block text | diff - "$folder/printed"
