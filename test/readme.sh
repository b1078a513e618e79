#!/bin/sh
# README.md's example runs, and prints what README.md shows. Only its imports are changed, since
# adding the package to another project takes over a minute. slow/importer.sh does that.
set -e
mkdir -p tmp
folder=$(mktemp -d tmp/readme_XXXXXX)
trap 'rm -rf "$folder"' EXIT

block() { sed -n "/^\`\`\`$1\$/,/^\`\`\`\$/p" README.md | sed '1d;$d'; }

block stet | sed 's|^import shop/|import |' > "$folder/example.stet"
stet run "$folder/example.stet" > "$folder/printed"
block text | diff - "$folder/printed"
