// Times each operation on a heap of headers, of which one in 16 is immortal.

import refcount { Header, max_count }
import extra/timing

const objects = 4096

fn new_heap() -> List<Header> {
  List.filled_by(objects, i => {
    var header = Header(u32(i))
    header.retain_many(if i % 16 == 0 { max_count } else { 999 + i % 2 })
    header
  })
}

// Returns the heap and how many of its objects are to be freed, so that no work can be skipped.
fn sweep<E>(take heap: List<Header>, step: fn(edit Header) -> Bool fails E) -> (List<Header>, Int)
    fails E {
  var freed = 0
  for edit header in heap { freed += Int(step(edit header)) }
  (heap, freed)
}

fn main() {
  heaps = timing.inputs_with_size([new_heap()], "calls", heap => heap.size)
  report = timing.run((edit bench) => {
    bench.time("retain", heaps, heap => sweep(heap, (edit header) => {
      header.retain()
      false
    }))

    bench.time("release", heaps, heap => sweep(heap, (edit header) => header.release() is :free))
    bench.time("retain_many", heaps, heap => sweep(heap, (edit header) => {
      header.retain_many(1000)
      false
    }))

    bench.time(
      "release_many",
      heaps,
      heap => sweep(heap, (edit header) => header.release_many(1000) is :free),
    )
  })

  Console.print(report.text())
}
