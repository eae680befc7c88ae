#!/bin/sh
# The table relies on the compiler to refuse these programs. Either would let a handle reach a
# future that isn't its own.
set -eu
mkdir -p tmp
trap 'rm -f tmp/misuse.stet' EXIT

check() {
  cat > tmp/misuse.stet <<END
import futures { Table }

fn main() {
  var table = Table<Int, Text, Int>.new()
  future = table.start(1)
  $1
  table.release(future)
}
END
  stet check tmp/misuse.stet 2>&1
}

refuse() {
  if report=$(check "$1"); then echo "this compiles: $1"; exit 1; fi
  echo "$report" | grep -q "$2" || { echo "$report"; exit 1; }
}

check 'table.release(table.share(future))'
refuse 'table.release(future)' "moved"
refuse 'var twin = copy table; twin.release(table.share(future))' "can't be copied"
