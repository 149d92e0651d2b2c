#!/bin/sh
# Runs every example in the README, and compares what it prints with the block that follows it. A
# program runs in a new project, and a command in this one.
set -eu

package=$PWD
folder=$(mktemp -d)
trap 'rm -rf "$folder"' EXIT
mkdir "$folder/examples" "$folder/project"

# Example 1 goes in 1.stet or 1.sh, and what it should print in 1.text.
awk -v examples="$folder/examples" '
  /^```$/ { file = ""; next }
  /^```/ {
    kind = substr($0, 4)
    if (kind != "text") count += 1
    file = examples "/" count "." kind
    next
  }
  file { print > file }
' README.md

# Blank lines at the end of the output don't show in the README.
check() {
  printed=$(cat "$folder/printed")
  printf '%s\n' "$printed" | diff "${1%.*}.text" -
}

for example in "$folder"/examples/*.sh; do
  sh "$example" > "$folder/printed"
  check "$example"
done

cd "$folder/project"
stet new . tool empty
stet add "$package" local/firstpress
for example in "$folder"/examples/*.stet; do
  # Only a program that uses `tasked` is told to grant this.
  if grep -q firstpress/tasked "$example" && ! grep -q 'may use Clock, tasks' package.stet; then
    sed -i '/local\/firstpress/a\  may use Clock, tasks' package.stet
  fi

  cp "$example" src/main.stet
  stet run src/main.stet > "$folder/printed"
  check "$example"
done
