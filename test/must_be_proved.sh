#!/bin/sh
# README.md calls the package's claims proved, so none may be left to tests. A `must be proved` line
# only covers its own file and what that imports. This plants a `tested claim` in a copy of each
# module in turn, to check that some such line covers it.
set -e
package=$PWD
work=$(mktemp -d)
trap 'rm -rf "$work"' EXIT
cp -R ./*.stet laws proofs "$work"
cd "$work"

for module in *.stet laws/*.stet; do
  if [ "$module" = package.stet ]; then continue; fi
  cat >>"$module" <<PLANTED

pub fn planted(n: u8) -> u8 {
  tested claim result == n

  n
}
PLANTED
  if stet prove >log 2>&1 || ! grep -q "^$module:.*\`must be proved\` doesn't accept it" log; then
    echo "a tested claim in $module wasn't refused"
    cat log
    exit 1
  fi

  cp "$package/$module" "$module"
done
