# A script sources this from the package's folder, which stays in $package. It's left in $work, a
# new project that has added the package as a user would, and that's removed when the script ends.
package=$PWD
work=$(mktemp -d)
trap 'rm -rf "$work"' EXIT
cd "$work"
mkdir src
cp "$package/package.stet" .
stet add "$package" net/stableiid >/dev/null
