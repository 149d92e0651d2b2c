#!/bin/sh
# Runs the README's examples of a lot and a watchdog from a new program, and compares what each
# prints with what's shown.
set -eu

package=$PWD
folder=$(mktemp -d)
trap 'rm -rf "$folder"' EXIT

# Prints the section's block of this kind.
block() {
  sed -n "/^$section/,/^## /p" "$package/README.md" |
    sed -n "/^\`\`\`$1/,/^\`\`\`\$/p" | sed '1d;$d'
}

cd "$folder"
stet new . tool empty
stet add "$package" local/firstpress
sed -i '/local\/firstpress/a\  may use Clock, tasks' package.stet
for section in '## Opening a lot' '### A watchdog'; do
  block stet > src/main.stet
  block text > expected
  test -s expected
  stet run src/main.stet > printed
  diff expected printed
done
