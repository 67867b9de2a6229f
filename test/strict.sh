#!/bin/sh
# Adds the package to a separate project, and releases strict programs there. Stet checks the
# package again for such a program, and may refuse what it has proved here.
set -eu

package=$PWD
work=$(mktemp -d)
trap 'rm -rf "$work"' EXIT
stet new "$work/importer" tool empty >/dev/null
cd "$work/importer"
stet add "$package" field/tallies

status=0

# Releases the program in test/strict/$1.stet under the line $2, and expects it to print $3.
release() {
  echo "$2" >src/main.stet
  sed 's|^import tallies|import field/tallies|' "$package/test/strict/$1.stet" >>src/main.stet
  if ! stet release >"$work/log" 2>&1; then
    echo "$1 isn't released under \`$2\`:"
    cat "$work/log"
    status=1
  elif [ "$(out/main)" != "$3" ]; then
    echo "$1 should print \`$3\` under \`$2\`, but prints \`$(out/main)\`"
    status=1
  fi
}

for line in "must terminate" "must not panic"; do
  release most_ducks "$line" 1
done

exit $status
