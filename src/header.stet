// The word before each object's body.
//
// From its lowest bit up, it has a flag for a record, a flag for a large array's stub, and the size
// of the body in bytes. An array's size is short, which leaves room above it for who has borrowed
// it whole: a flag for a writer, and then the number of readers.

pub const word = 8
pub const largest_small_array = 0xffff

const record_flag: u64 = 1
const stub_flag: u64 = 2
const size_shift = 2
const writer_flag: u64 = (largest_small_array + 1) << size_shift
const one_reader: u64 = writer_flag << 1

pub type Access = read_only | read_write

pub type Header { bits: u64 }

pub fn Header.record(body_size: Size) -> Header {
  claim if body_size % word == 0 {
    result.is_new(word + body_size) and result.holds_fields() and not result.is_a_stub()
  }

  Header { bits: (u64(body_size) << size_shift) | record_flag }
}

pub fn Header.small_array(size: Size) -> Header {
  require size <= largest_small_array
  claim result.is_new(word + (size + word - 1) / word * word) and result.array_size() == size
  claim not result.holds_fields() and not result.is_a_stub()

  Header { bits: u64(size) << size_shift }
}

pub fn Header.stub() -> Header {
  claim result.is_new(2 * word) and result.is_a_stub()

  Header { bits: (word << size_shift) | stub_flag }
}

pub inline fn Header.of(memory: [u8], object: Int) -> Header {
  claim result == header_at(memory, object)

  Header { bits: memory.load_le64(object - word) }
}

pub inline fn Header.store(self, edit memory: [u8], object: Int) {
  claim header_at(memory, object) == self
  claim same_outside(old memory, memory, object - word, object)
    and same_words_outside(old memory, memory, object - word, object)

  store_word(edit memory, object - word, @bits)
}

pub fn Header.is_record(self) -> Bool {
  claim result == @holds_fields()

  (@bits & record_flag) != 0
}

pub fn Header.is_stub(self) -> Bool {
  claim result == @is_a_stub()

  (@bits & stub_flag) != 0
}

// How many bytes of the body are fields.
pub inline fn Header.fields_size(self) -> Int {
  claim result == if @holds_fields() { @span() - word } else { 0 }

  if @is_record() { Int(@bits >> size_shift) } else { 0 }
}

// The size of an array's body.
pub inline fn Header.bytes_size(self) -> Size {
  claim result == @array_size()

  Size((@bits >> size_shift) & largest_small_array)
}

// How many bytes of the space the object takes.
pub inline fn Header.footprint(self) -> Int {
  claim result == @span()

  if @is_record() { @fields_size() + word } else { padded_with_header(@bytes_size()) }
}

pub fn padded_with_header(body_size: Int) -> Int { (body_size + 2 * word - 1) & ~(word - 1) }

// An array has any number of readers, or one writer. Otherwise writing a copy back would erase what
// someone else had written, and what a reader saw would depend on who had a copy.
pub fn Header.allows(self, access: Access) -> Bool {
  claim if not @holds_fields() {
    result == (@locks(:read_write) == 0 and (access == :read_only or @locks(:read_only) == 0))
  }

  match access {
    :read_only => (@bits & writer_flag) == 0
    :read_write => @bits < writer_flag
  }
}

pub fn Header.has_one_reader(self) -> Bool {
  claim if not @holds_fields() { result == (@locks(:read_only) == 1) }

  @bits / one_reader == 1
}

pub fn Header.locked(self, access: Access) -> Header {
  proved require not @holds_fields(), access == :read_only or @locks(:read_write) == 0
  claim result.is_like(self)
  claim every kind: Access { result.locks(kind) == @locks(kind) + Int(kind == access) }

  Header { bits: @bits + access.weight() }
}

pub fn Header.unlocked(self, access: Access) -> Header {
  proved require @locks(access) > 0
  claim result.is_like(self)
  claim every kind: Access { result.locks(kind) == @locks(kind) - Int(kind == access) }

  Header { bits: @bits - access.weight() }
}

fn Access.weight(self) -> u64 {
  if self == :read_write { writer_flag } else { one_reader }
}

// The word at a position, or 0 if that's outside the memory.
pub spec fn word_at(memory: [u8], at: Int) -> u64 {
  opaque

  if 0 <= at <= memory.size - word { memory.load_le64(at) } else { 0 }
}

pub spec fn header_at(memory: [u8], object: Int) -> Header {
  Header { bits: word_at(memory, object - word) }
}

pub spec fn Header.holds_fields(self) -> Bool {
  opaque

  @bits % 2 == 1
}

// A record is a whole number of fields, and a stub is one word.
pub spec fn Header.is_valid(self) -> Bool {
  opaque

  claim if result { @span() % word == 0 }
  claim if result and @is_a_stub() { not @holds_fields() and @span() == 2 * word }

  if @holds_fields() { @bits % 32 == 1 } else { not @is_a_stub() or @array_size() == word }
}

pub spec fn Header.is_a_stub(self) -> Bool {
  opaque

  @bits / 2 % 2 == 1
}

pub spec fn Header.array_size(self) -> Int {
  opaque

  claim 0 <= result <= largest_small_array

  Int(@bits) / 4 % 0x10000
}

// How many borrowers of one kind the header counts.
pub spec fn Header.locks(self, access: Access) -> Int {
  opaque

  claim result >= 0 and (result == 0 or not @holds_fields())

  if @holds_fields() {
    0
  } else if access == :read_write {
    Int(@bits / writer_flag % 2)
  } else {
    Int(@bits / one_reader)
  }
}

// Whether two headers differ at most in their locks.
pub spec fn Header.is_like(self, other: Header) -> Bool {
  @holds_fields() == other.holds_fields()
    and @is_a_stub() == other.is_a_stub()
    and @is_valid() == other.is_valid()
    and @span() == other.span()
    and @array_size() == other.array_size()
}

pub spec fn Header.is_new(self, span: Int) -> Bool {
  @is_valid() and @span() == span and @locks(:read_only) == 0 and @locks(:read_write) == 0
}

// The same as `footprint`.
pub spec fn Header.span(self) -> Int {
  opaque

  claim result >= word
  claim @holds_fields() or word + @array_size() <= result

  word + if @holds_fields() { Int(@bits) / 4 } else { (Int(@bits) / 4 % 0x10000 + 7) / 8 * 8 }
}

// Two stretches of bytes are the same exactly when their words are.
pub proof fn same_word(a: [u8], i: Int, b: [u8], j: Int) {
  require 0 <= i <= a.size - word, 0 <= j <= b.size - word
  claim (word_at(a, i) == word_at(b, j)) == (a[i..i + word] == b[j..j + word])
}

pub spec fn same_outside(before: [u8], after: [u8], start: Int, end: Int) -> Bool {
  after.size == before.size
    and every i in 0..after.size { start <= i < end or after[i] == before[i] }
}

pub spec fn same_words_outside(before: [u8], after: [u8], start: Int, end: Int) -> Bool {
  after.size == before.size and every at: Int {
    start - word < at < end or word_at(after, at) == word_at(before, at)
  }
}

pub proof fn words_stay(before: [u8], after: [u8], start: Int, end: Int) {
  require same_outside(before, after, start, end)
  claim same_words_outside(before, after, start, end)
}

pub inline fn store_word(edit memory: [u8], at: Int, value: u64) {
  claim word_at(memory, at) == value
  claim same_outside(old memory, memory, at, at + word)
    and same_words_outside(old memory, memory, at, at + word)

  memory.store_le64(at, value)
}
