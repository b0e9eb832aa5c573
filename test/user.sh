#!/bin/sh
# Adds the package to a new project, and checks what its user can and can't write.
set -e
. test/support/user_project.sh

# Builds a program that ends with this line. It needs no grants.
build() {
  cat >src/main.stet <<PROGRAM
import net/stableiid

fn main() {
  host_secret = stableiid.Secret.from_bytes("sixteen byte key")
  prefix = stableiid.Prefix.parse("fe80::/64")
  address = stableiid.derive(host_secret, prefix, "wlan0", "home", 0)
  $1
}
PROGRAM
  stet build src/main.stet --dev -o "$work/program" >"$work/log" 2>&1
}

# Expects this line to be refused with this error.
refuses() {
  if build "$1" || ! grep -q "error: $2" "$work/log"; then
    echo "expected the error $2 for: $1"
    cat "$work/log"
    exit 1
  fi
}

build 'Console.print("{address}")' || { cat "$work/log"; exit 1; }
test "$("$work/program")" = "fe80::de91:fc22:895a:ed27"

refuses 'Console.print("{address} {host_secret}")' not-printable
refuses 'Console.print("{address} {host_secret.key}")' private-field
refuses 'Console.print("{address} {host_secret.hash([2])}")' not-public
refuses 'Console.print("{stableiid.Address { ..address, bits: prefix.bits }}")' private-field
