#!/bin/sh
# Runs each of README.md's examples in a separate project, and expects it to print what the comments
# after its `print` calls show.
set -eu

package=$PWD
work=$(mktemp -d)
trap 'rm -rf "$work"' EXIT
stet new "$work/importer" tool empty >/dev/null
cd "$work/importer"
stet add "$package" field/tallies >"$work/log" 2>&1 || { cat "$work/log"; exit 1; }

awk -v work="$work" '
  /^```$/ { file = "" }
  file { print >file }
  /^```stet$/ { file = work "/example" ++count ".stet" }
' "$package/README.md"

for example in "$work"/example*.stet; do
  cp "$example" src/main.stet
  sed -n 's|.*Console\.print(.*)  // ||p' "$example" >"$work/shown"
  stet run src/main.stet >"$work/printed"
  diff "$work/shown" "$work/printed"
done
