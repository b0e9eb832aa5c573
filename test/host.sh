#!/bin/sh
# Builds the example host as a user would, and checks it on a real disk. host/main.tests has the
# rest of its tests.
set -e
umask 022
. test/support/user_project.sh
sed 's|^import stableiid|import net/stableiid|' "$package/host/main.stet" >src/main.stet
stet build src/main.stet --dev -o host >log 2>&1 || { cat log; exit 1; }

# The addresses that tests/fixtures.tests names.
l0=fe80::de91:fc22:895a:ed27
l1=fe80::6c80:9c3b:6a8f:8a35
a=2001:db8:1:2:85cc:22a3:2f1b:43f9

# The header, and an option for 2001:db8:1:2::/64 with the lifetimes 86400 and 14400.
header='\206\0\0\0\100\0\7\10\0\0\0\0\0\0\0\0'
option='\3\4\100\300\0\1\121\200\0\0\70\100\0\0\0\0\40\1\15\270\0\1\0\2\0\0\0\0\0\0\0\0'

# Moves to a folder in which the host has never run.
fresh_folder() {
  cd "$(mktemp -d "$work/XXXXXX")"
  printf 'sixteen byte key' >host.key
  printf "$header$option" >advertisement.bin
}

stores_private_counters() {
  ../host $a >/dev/null
  ls -l wlan0-home.counters | grep -q '^-rw-------'
}

keeps_a_move_when_two_copies_race() {
  for _ in $(seq 20); do
    fresh_folder
    ../host $l0 >first &
    ../host >/dev/null
    wait $!
    grep -q "^$l1 " first
    ../host | diff first -
  done
}

# The largest message that fits in an IPv6 packet has 65,528 bytes.
takes_the_largest_message() {
  ../host $a >usual
  {
    printf "$header"
    for _ in $(seq 2047); do printf "$option"; done
    printf '\5\1\0\0\0\0\5\334'
  } >advertisement.bin
  ln wlan0-home.counters before
  ../host >largest
  diff usual largest

  # No address moved, so the counters' file wasn't replaced.
  test wlan0-home.counters -ef before
}

refuses_damaged_counters() {
  ../host $a >/dev/null
  printf x >>wlan0-home.counters
  if ../host >log 2>&1 || ! grep -q 'those bytes are damaged' log; then
    cat log
    exit 1
  fi
}

# The last name that's printed is the check that failed.
check() {
  echo "$1"
  fresh_folder
  "$1"
}

check stores_private_counters
check keeps_a_move_when_two_copies_race
check takes_the_largest_message
check refuses_damaged_counters
