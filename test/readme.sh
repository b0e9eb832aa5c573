#!/bin/sh
# Runs README.md's examples as they're shown, and compares what they print with what it says.
set -e
. test/support/user_project.sh

# Prints README.md's nth block in this language, and fails if there's none.
block() {
  awk -v fence="\`\`\`$1" -v wanted="$2" '
    $0 == fence { inside = (++seen == wanted); next }
    $0 == "```" { inside = 0 }
    inside { print }
    END { exit seen < wanted }
  ' "$package/README.md"
}

for n in 1 2; do
  block stet $n >src/main.stet
  block text $n >shown
  stet run src/main.stet >printed
  diff shown printed
done

# The example host's commands write to the package's folder, so they run in a copy of it.
mkdir copy
cp -R "$package"/*.stet "$package/host" copy
block sh 1 >commands
echo 'exec >"$1"' >>commands
block console 1 >shown
sed -n 's/^\$ //p' shown >>commands
(cd copy && sh -e ../commands "$work/printed")
grep -v '^\$ ' shown | diff - printed
