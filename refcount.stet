// An object's header: one 64-bit word that holds its type tag and its reference count.
//
//   bits 63 to 32   the tag
//   bit 31          the saturation bit
//   bits 30 to 0    the count
//
// A count that reaches the top of its field saturates, and its object is then immortal.

pub module

must be proved
must not panic
must terminate

part assignment, collections, plain, vocabulary, proofs/release_lemmas

// The top of the count's field. A count that reaches this is saturated.
pub const max_count = 0x7fff_ffff

const saturation_bit = 0x8000_0000

pub type Count = Int where 0 <= it <= max_count

// How many references to add or remove, such as the size of a collection.
pub type Amount = Int where it >= 0

pub type Header { pub readonly word: u64 }
  claim if @count() == max_count { @is_saturated() }
  // These two don't cover a plain function that takes `edit header`, so make any new edit a method.
  claim every pub method { @tag() == (old self).tag() }
  claim every pub method {
    if (old self).is_saturated() { @word == old @word }
  }

// What a release tells its caller to do with the object.
pub type Verdict = keep | free

// A release asked to remove more references than the object has.
pub data Underflow { count: Count, requested: Amount }

Underflow is Shown {
  fn text(self) -> Text {
    "can't release {@requested} from a reference count of {@count}"
  }
}

// Returns the header of a new object, which has one reference.
pub fn Header.new(tag: u32) -> Header {
  claim result.tag() == tag and result.count() == 1 and not result.is_saturated()

  Header { word: (u64(tag) << 32) | 1 }
}

// Reads a header that was stored as a raw word. Returns none if the count is at the top without the
// saturation bit, since nothing says whether such a count is still exact.
pub fn Header.from_word(word: u64) -> Header? {
  claim (result is none) == (word % (1 << 32) == (1 << 31) - 1)
  claim if result is some(header) { header.word == word }

  if u32.wrap(word) == max_count { none } else { Header { word } }
}

pub fn Header.tag(self) -> u32 {
  claim result == @word / (1 << 32)

  u32(@word >> 32)
}

pub fn Header.is_saturated(self) -> Bool {
  claim result == (@word / (1 << 31) % 2 == 1)

  (@word & saturation_bit) != 0
}

// Once the header is saturated, this no longer says how many references there are.
pub fn Header.count(self) -> Count {
  claim result == @word % (1 << 31)

  Int(@word & max_count)
}

// Adds one reference. At a count of zero this revives the object, so don't call it on one that has
// been freed.
pub fn Header.retain(edit self) {
  spec before = old self

  claim if not before.is_saturated() {
    @count() == before.count() + 1 and @is_saturated() == (@count() == max_count)
  }

  claim never allocates
  claim never frees

  if @state() < max_count - 1 { @word += 1 } else if not @is_saturated() { @saturate() }
}

// Removes one reference, and says to free the object if that was its last. Fails if the count is
// already zero.
pub fn Header.release(edit self) -> Verdict fails Underflow {
  spec before = old self

  claim fails == (not before.is_saturated() and before.count() == 0)
  claim if fails { @word == before.word }
  claim if fails error { error.count == before.count() and error.requested == 1 }
  claim if succeeds and not before.is_saturated() {
    @count() == before.count() - 1 and not @is_saturated()
  }

  claim if succeeds {
    (result is :free) == (not before.is_saturated() and before.count() == 1)
  }

  claim never allocates
  claim never frees

  // The common case comes first, and compiles to one comparison.
  if 1 < @state() < saturation_bit {
    @word -= 1
    return :keep
  }

  if @is_saturated() { return :keep }
  if @count() == 0 { fail Underflow { count: 0, requested: 1 } }
  @word -= 1
  :free
}

// Adds n references in constant time. Like `retain`, it can revive an object whose count is zero.
pub fn Header.retain_many(edit self, n: Amount) {
  spec before = old self

  claim same as Header.retain_singly
  claim if not before.is_saturated() {
    @count() == min(before.count() + n, max_count) and @is_saturated() == (@count() == max_count)
  }

  claim never allocates
  claim never frees

  // Each single retain adds 1 to the word, and the one that uses up the room sets the bit as well.
  spec room = max_count - @count()
  prove every i in 0..n + 1 {
    added = if @is_saturated() { 0 } else if i < room { i } else { room + saturation_bit }
    Header.retain_singly.after(i).self.word == @word + added
  }

  if @is_saturated() { return }
  if n < max_count - @count() { @word += u64(n) } else { @saturate() }
}

// Removes n references in constant time, and says to free the object if its last was among them.
// Fails, and removes none, if it has fewer than n.
pub fn Header.release_many(edit self, n: Amount) -> Verdict fails Underflow {
  spec before = old self

  claim same as Header.release_singly
  claim fails == (not before.is_saturated() and n > before.count())
  claim if fails { @word == before.word }
  claim if fails error { error.count == before.count() and error.requested == n }
  claim if succeeds and not before.is_saturated() {
    @count() == before.count() - n and not @is_saturated()
  }

  claim if succeeds {
    (result is :free) == (not before.is_saturated() and n > 0 and n == before.count())
  }

  claim never allocates
  claim never frees

  // Each single release takes 1 from the word, for as long as there are references to remove.
  spec accepted = if @is_saturated() { n } else { min(n, @count()) }
  prove every i in 0..accepted + 1 {
    removed = if @is_saturated() { 0 } else { i }
    Header.release_singly.after(i).trial.word == @word - removed
      and (Header.release_singly.after(i).verdict is :free) == (removed > 0 and removed == @count())
  }

  if @is_saturated() or n == 0 { return :keep }
  count = @count()
  if n > count { fail Underflow { count, requested: n } }
  @word -= u64(n)
  if n == count { :free } else { :keep }
}

// The saturation bit and the count, read as one number. It's the count itself until the header is
// saturated, and above every count afterward, so one comparison can test both.
fn Header.state(self) -> u32 { u32.wrap(@word) }

fn Header.saturate(edit self) { @word |= saturation_bit | max_count }
