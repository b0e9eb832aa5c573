#!/bin/sh
# Builds the example host as a user would, and runs it from a first start to a restart.
set -e
umask 022
package=$PWD
work=$(mktemp -d)
trap 'rm -rf "$work"' EXIT
cd "$work"
mkdir src
cp "$package/package.stet" .
stet add "$package" net/stableiid >/dev/null
sed 's|^import stableiid|import net/stableiid|' "$package/host/main.stet" >src/main.stet
stet build src/main.stet --dev -o host >log 2>&1 || { cat log; exit 1; }

# The header, and an option for 2001:db8:1:2::/64 with the lifetimes 86400 and 14400.
header='\206\0\0\0\100\0\7\10\0\0\0\0\0\0\0\0'
option='\3\4\100\300\0\1\121\200\0\0\70\100\0\0\0\0\40\1\15\270\0\1\0\2\0\0\0\0\0\0\0\0'
printf 'sixteen byte key' >host.key
printf "$header$option" >advertisement.bin

./host 2001:db8:1:2:85cc:22a3:2f1b:43f9 >printed
./host >>printed
sed -n 's/^    \(.* preferred .*\)/\1/p' "$package/README.md" | diff - printed
ls -l wlan0-home.counters | grep -q '^-rw-------'

# Moves to a folder in which the host has never run.
fresh_folder() {
  cd "$(mktemp -d "$work/XXXXXX")"
  cp "$work/host.key" .
  printf "$header$option" >advertisement.bin
}

# Two copies start at once, and one of them has to move.
l0=fe80::de91:fc22:895a:ed27
l1=fe80::6c80:9c3b:6a8f:8a35
for _ in $(seq 20); do
  fresh_folder
  ../host $l0 >first &
  ../host >/dev/null
  wait $!
  grep -q "^$l1 " first
  ../host | diff first -
done
cd "$work"

# The largest message that fits in an IPv6 packet has 65,528 bytes.
{
  printf "$header"
  for _ in $(seq 2047); do printf "$option"; done
  printf '\5\1\0\0\0\0\5\334'
} >advertisement.bin
ln wlan0-home.counters before
./host >largest
tail -n 2 printed | diff - largest

# No address moved, so the counters' file wasn't replaced.
test wlan0-home.counters -ef before

printf x >>wlan0-home.counters
if ./host >log 2>&1 || ! grep -q 'those bytes are damaged' log; then
  echo "damaged counters weren't refused"
  cat log
  exit 1
fi
