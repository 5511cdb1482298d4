#!/bin/sh
# Checks that nothing which was prepared before a push can answer after it. The compiler has to
# accept each program, and then refuse it once the push is moved.
set -e
mkdir -p tmp
program() {
  cat > tmp/stale.stet <<END
import sequitur { Summary }

fn same(a: u64, b: u64) -> Bool { a == b }

fn hash(key: u64) -> u64 { key }

fn main() {
  var summary = Summary<u64>.new()
  summary.extend([1, 2, 1, 2], same, hash)
  $1
  $2
  Console.print("{$3}")
}
END
}

check() {
  push="summary.push(1, same, hash)"
  program "$push" "$1" "$2"
  stet check tmp/stale.stet
  program "$1" "$push" "$2"
  stet check tmp/stale.stet 2>&1 | grep -q borrow-conflict || { echo "$1 outlived a push"; exit 1; }
}

check "locator = summary.locator()" "locator.covering(4).size"
check "var expansion = summary.locator().expand_from(1)" "expansion.next() else 0"
check "places = summary.search([1], same, hash)" "places.count()"
check "var positions = summary.search([1], same, hash).positions()" "positions.next() else 0"
check "places = summary.phrases()[0].phrase.places()" "places.count()"
rm tmp/stale.stet
