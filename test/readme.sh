#!/bin/sh
# Runs README.md's programs as a new user would, and compares what they print with what it shows.
set -e
package=$PWD
folder=$(mktemp -d)
trap 'rm -rf "$folder"' EXIT
cd "$folder"
stet new melodies tool empty
cd melodies
stet add "$package" survey/pitch

# Prints the nth block that's fenced as this language.
block() {
  awk -v fence="\`\`\`$1" -v n="$2" '
    /^```/ { inside = ($0 == fence && ++seen == n); next }
    inside' "$package/README.md"
}

for n in 1 2; do
  block stet $n > src/main.stet
  stet run > "$folder/printed"
  block text $n | diff - "$folder/printed"
done
