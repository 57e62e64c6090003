#!/bin/sh
# Proves and runs a program that adds the package and must not panic. Its proof goes through the
# package's code again, and can fail even though the package's own proofs pass.
set -eu

package=$(cd "$(dirname "$0")/.." && pwd)
folder=$(mktemp -d)
trap 'rm -r "$folder"' EXIT

stet new "$folder/caller" tool empty
cd "$folder/caller"
stet add "$package" runtime/refcount

cat > src/main.stet <<'STET'
import runtime/refcount { Header, Slot, release_collection, replace_slot, retain_collection }

must not panic
must terminate

fn drop(edit table: [Header], slots: [Slot], holdings: [List<Slot>], edit room: [Int]) -> Int {
  claim 0 <= result <= room.size
  claim never allocates

  release_collection(
    edit table,
    slots,
    (object, _) => holdings.get(object) else [],
    edit room,
  ) catch _ { 0 }
}

fn main() -> u8 {
  var table = [Header(1), Header(1)], room = [0, 0]
  holdings: List<List<Slot>> = [[1], []]
  retain_collection(edit table, [0]) catch _ { return 1 }
  _ = replace_slot(
    edit table,
    0,
    none,
    (object, _) => holdings.get(object) else [],
    edit room,
  ) catch _ { return 1 }

  if drop(edit table, [0], holdings, edit room) == 2 { 0 } else { 1 }
}
STET

stet prove
stet run src/main.stet
