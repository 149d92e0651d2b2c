#!/bin/sh
# Runs the README's watchdog from a new program, and compares what it prints with what's shown.
set -eu

package=$PWD
folder=$(mktemp -d)
trap 'rm -rf "$folder"' EXIT

# Prints the section's block of this kind.
block() {
  sed -n '/^### A watchdog/,/^## /p' "$package/README.md" |
    sed -n "/^\`\`\`$1/,/^\`\`\`\$/p" | sed '1d;$d'
}

cd "$folder"
stet new . tool empty
stet add "$package" local/firstpress
sed -i '/local\/firstpress/a\  may use Clock, tasks' package.stet
block stet > src/main.stet
block text > expected
test -s expected
stet run src/main.stet > printed
diff expected printed
