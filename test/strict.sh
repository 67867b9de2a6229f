#!/bin/sh
# Adds the package to a separate project, and releases strict programs there. Stet checks the
# package again for such a program, and may refuse what it has proved here.
set -eu

package=$PWD
work=$(mktemp -d)
trap 'rm -rf "$work"' EXIT
stet new "$work/importer" tool empty >/dev/null
cd "$work/importer"
stet add "$package" field/tallies >"$work/log" 2>&1 || { cat "$work/log"; exit 1; }

status=0

if grep -E 'loop|terminate|guard|panic' "$work/log"; then
  echo "adding the package should warn of no loop and no guard"
  status=1
fi

calls=$(sed -n 's/^pub fn \([A-Za-z_.]*\).*/\1/p' "$package"/*.stet "$package"/operations/*.stet)
for call in $calls; do
  if ! grep -qF ".${call#*.}(" "$package/callers/strict/every_call.stet"; then
    echo "every_call.stet doesn't call $call"
    status=1
  fi
done

# Releases the program in callers/strict/$1.stet under the line $2, and expects it to print $3.
release() {
  echo "$2" >src/main.stet
  sed 's|^import tallies|import field/tallies|' "$package/callers/strict/$1.stet" >>src/main.stet
  if ! stet release >"$work/log" 2>&1; then
    echo "$1 isn't released under \`$2\`:"
    cat "$work/log"
    status=1
  elif [ "$(out/main)" != "$3" ]; then
    echo "$1 should print \`$3\` under \`$2\`, but prints \`$(out/main)\`"
    status=1
  fi
}

for line in "must terminate" "must not panic" "must terminate
must not panic"; do
  release most_ducks "$line" 1
  release every_call "$line" '3 false bird
3 2 1
3 to 4
1 duck, 2 "teal, common", and up to 1 more
true true true
3 duck, and up to 1 more
3 bird, and up to 1 more
the depth is -1, which is negative'
done

exit $status
