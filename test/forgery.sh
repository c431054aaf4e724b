#!/bin/sh
# Rule 4 holds for the host's code too: a user of the package can't build or change a pointer.
# Only `internal` and `readonly` say so, and no proof would notice if one were dropped.
set -eu

folder=tmp/forgery
mkdir -p $folder
trap 'rm -rf $folder' EXIT

check() {
  cat > $folder/main.stet <<END
import tether

fn main() {
  var machine = tether.Machine.new(64)
  var held = machine.allocate(8)
  $1
  held = held.offset_by(0)
  Console.print("{machine.load_bytes(held, 0, 1).size}")
}
END
  stet check $folder/main.stet > $folder/report 2>&1
}

# Takes a line of code, and the error that it has to get.
refuses() {
  if check "$1" || ! grep -q "$2" $folder/report; then
    echo "expected \"$2\" for: $1"
    cat $folder/report
    exit 1
  fi
}

check 'held = held.narrowed(4)' || { cat $folder/report; exit 1; }

refuses 'held.address = 16' private-field
refuses 'held.bounds.top = 64' private-field
refuses 'held.permissions = 7' private-field
refuses 'held.seal = 0' private-field
refuses 'held = tether.Pointer { ..held, seal: 0 }' private-field
refuses 'held = tether.Pointer.root(held.bounds, 7)' not-public
refuses 'held = tether.Pointer.from_bits(held.bits()) else held' not-public
refuses 'machine.next_free = 8' private-field
refuses 'machine.last_seal = 0' private-field
