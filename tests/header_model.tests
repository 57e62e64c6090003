// Compares the calls on a single header with a model that's written from the spec's words. The
// model keeps its fields apart, counts one reference at a time, and shares no code or constants
// with the package.

import refcount { Header, Underflow, Verdict }

const top = 2_147_483_647

data Model { tag: u32, count: Int, is_saturated: Bool }

fn Model.word(self) -> u64 {
  u64(@tag) * 4_294_967_296 + u64(@count) + if @is_saturated { 2_147_483_648 } else { 0 }
}

fn Model.add(edit self, n: Int) {
  for _ in 0..n {
    if @is_saturated { continue }
    @count += 1
    @is_saturated = @count == top
  }
}

// Returns none if the release is refused.
fn Model.remove(edit self, n: Int) -> Verdict? {
  if @is_saturated { return :keep }
  if n > @count { return none }

  var verdict = Verdict.keep
  for _ in 0..n {
    @count -= 1
    if @count == 0 { verdict = :free }
  }

  verdict
}

// Runs start near zero or near the top and take small steps, so that they often meet either end.
type Few = Int where 0 <= it <= 12
type Step = retain | release | retain_many(Few) | release_many(Few)

test "any run of calls matches the model" (tag: u32, gap: Few, is_high: Bool, steps: List<Step>) {
  count = if is_high { top - 1 - gap } else { gap }
  var model = Model { tag, count, is_saturated: false }
  var header = Header.from_word(model.word()) else panic("the count is below the top")
  for step in steps {
    match step {
      :retain => {
        model.add(1)
        header.retain()
      }
      :retain_many(n) => {
        model.add(n)
        header.retain_many(n)
      }
      :release => match model.remove(1) {
        some(verdict) => expect header.release() == verdict
        none => expect header.release() fails Underflow { count: 0, requested: 1 }
      }
      :release_many(n) => match model.remove(n) {
        some(verdict) => expect header.release_many(n) == verdict
        none => expect header.release_many(n) fails Underflow { count: model.count, requested: n }
      }
    }

    expect header.word == model.word()
  }
}
