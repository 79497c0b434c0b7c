// Times a photo desk's batch of 60 photos, three times over, in a 1 GB heap.
//
// It prints a digest of the heap's answers, and logs the time that each part took. These words
// change the load:
//   once       runs the batch once
//   painted    fills each photo and tile, as real pixels would
//   linked     links each small call's array to the record that it passes outward, so both survive
//   scattered  starts each small call at a random place in the catalog, and not at the next one
//   nearby     starts them all at one place, so that they never wait for memory

import io
import mooring { Handle, Mode, ScriptHeap }
import random { Rng }

const megabyte = 1 << 20
const photo_sizes = [48 * megabyte, 80 * megabyte, 96 * megabyte]
const tile_size = 256 * 1024
const photos_in_batch = 60
const photos_kept = 5
const calls_per_photo = 500_000
const filter_names: List<Text> = ["sharpen", "denoise", "white balance", "vignette"]

// The catalog is a hash table, with a chain of entries in each bucket. An entry's fields are the
// next entry and the catalog.
const buckets = 100_000
const chain_length = 10

type Desk {
  heap: ScriptHeap,
  catalog: Handle,
  latest: Handle,
  rng: Rng,
  is_painted: Bool,
  is_linked: Bool,
  is_scattered: Bool,
  is_nearby: Bool,
  digest: u64 = 0,
  queued: Int = 0,
  times: Map<Text, Duration> = Map(),
}

fn Desk.new(words: [Text]) -> Desk {
  var heap = ScriptHeap(1024 * megabyte)
  catalog = heap.allocate_now(:record(buckets))
  latest = heap.allocate_now(:record(photos_kept))
  Desk {
    heap,
    catalog,
    latest,
    rng: random.new(1),
    is_painted: words.has("painted"),
    is_linked: words.has("linked"),
    is_scattered: words.has("scattered"),
    is_nearby: words.has("nearby"),
  }
}

fn Desk.note(edit self, answer: Int) { @digest = (@digest ^ u64(answer)) *% 0x100_0000_01b3 }

fn Desk.timed<E>(edit self, part: Str, work: fn(edit Desk) fails E) fails E {
  start = Clock.monotonic()
  work(edit self)
  @times.get_or_insert(part, 0s) += Clock.monotonic() - start
}

fn Desk.follow(edit self, record: Handle, index: Int) -> Handle {
  @heap.field(record, index) else panic("the field was set")
}

// Links a new entry into a field of `previous`.
fn Desk.add_entry(edit self, previous: Handle, index: Int, next: Handle?) {
  entry = @heap.allocate_now(:record(2))
  @heap.set_field(entry, 0, next)
  @heap.set_field(entry, 1, @catalog)
  @heap.set_field(previous, index, entry)
}

fn Desk.fill_catalog(edit self) {
  for number in 0..buckets * chain_length {
    scope = @heap.open_scope()
    bucket = number / chain_length
    next = @heap.field(@catalog, bucket)
    @add_entry(@catalog, bucket, next)
    @heap.close_scope(scope)
  }
}

fn Desk.replace_entries(edit self) {
  for _ in 0..buckets * chain_length / 100 {
    scope = @heap.open_scope()
    var previous = @catalog, index = @rng.below(buckets)
    for _ in 0..@rng.below(chain_length) {
      previous = @follow(previous, index)
      index = 0
    }

    replaced = @follow(previous, index)
    next = @heap.field(replaced, 0)
    @add_entry(previous, index, next)
    @heap.close_scope(scope)
  }
}

fn Desk.import_photo(edit self, number: Int, size: Size) -> Handle {
  photo = @heap.allocate_now(:array(size))
  if @is_painted { @paint(photo) }
  @heap.write(photo, 0, "photo {number}")
  @heap.set_field(@latest, number % photos_kept, photo)
  photo
}

fn Desk.paint(edit self, array: Handle) {
  @heap.with_borrow(array, "decode", :direct, (edit heap, loan) => heap.writable(loan).fill(128))
}

// The export holds the photo while the script makes a draft, and two filters work on older photos.
fn Desk.export_photo(edit self, number: Int, photo: Handle, size: Size) {
  exporting = @heap.borrow(photo, "export", :direct, :read_only)
  draft = @heap.allocate(:array(size))
  if number >= 2 {
    compared = @follow(@latest, (number - 1) % photos_kept)
    retouched = @follow(@latest, (number - 2) % photos_kept)
    reader = @heap.borrow(compared, "compare", :direct, :read_only)
    writer = @heap.borrow(retouched, "retouch", :direct)
    seen = @heap.readable(reader)[6]
    @heap.writable(writer)[100] ^= seen
    @heap.end_borrow(reader)
    @heap.end_borrow(writer)
    @note(@heap.read(retouched)[100])
  }

  @note(@heap.readable(exporting)[6])
  @heap.end_borrow(exporting)
  if draft is :queued(ticket) {
    @queued += 1
    for holdup in @heap.holdups(ticket) { @note(holdup.borrower.size) }
    granted = @heap.redeem(ticket) else panic("the export has ended")
    @note(@heap.address(granted))
  }
}

fn Desk.work_in_tiles(edit self, size: Size) {
  for number in 0..size / tile_size {
    scope = @heap.open_scope()
    tile = @heap.allocate_now(:array(tile_size))
    loan = @heap.borrow(tile, "tile", if number % 2 == 0 { :direct } else { :copied })
    if @is_painted { @heap.writable(loan).fill(128) }
    @heap.writable(loan)[number] += 1
    @heap.end_borrow(loan)
    passed = @heap.close_scope_passing(scope, tile)
    @note(@heap.read(passed)[number] + @heap.address(passed))
  }
}

// Each call's choices come from different bits of one random number.
fn Desk.call_filter(edit self, number: Int) -> Handle {
  dice = Int(@rng.next() >> 1)
  depth = 1 + (dice & 0xffff) % 3
  size = 64 + ((dice >> 16) & 0xffff) % 961
  mode = if ((dice >> 32) & 3) == 0 { Mode.copied } else { Mode.direct }
  name = filter_names[(dice >> 34) & 3]
  bucket = if @is_nearby {
    0
  } else {
    (if @is_scattered { dice >> 36 } else { number }) % buckets
  }

  var scopes = [@heap.open_scope(); 3]
  for level in 1..depth { scopes[level] = @heap.open_scope() }
  var entry = @follow(@catalog, bucket)
  for _ in 0..2 { entry = @follow(entry, 0) }

  var outcome = @heap.allocate_now(:record(2))
  array = @heap.allocate_now(:array(size))
  @heap.set_field(outcome, 0, entry)
  if @is_linked { @heap.set_field(outcome, 1, array) }

  loan = @heap.borrow(array, name, mode)
  edit bytes = @heap.writable(loan)
  bytes[0] += 1
  bytes[size - 1] += 2
  @note(bytes[0] + bytes[size / 2])
  @heap.end_borrow(loan)

  for level in reverse 0..depth { outcome = @heap.close_scope_passing(scopes[level], outcome) }
  outcome
}

fn Desk.call_filters(edit self) {
  for number in 0..calls_per_photo {
    outcome = @call_filter(number)
    if number % 10_000 == 0 { @note(@heap.address(outcome)) }
  }
}

fn Desk.process(edit self, number: Int) {
  size = photo_sizes[@rng.below(photo_sizes.size)]
  scope = @heap.open_scope()
  @timed("photos", (edit desk) => {
    photo = desk.import_photo(number, size)
    desk.export_photo(number, photo, size)
  })

  @timed("catalog", (edit desk) => desk.replace_entries())
  @timed("tiles", (edit desk) => desk.work_in_tiles(size))
  @timed("small calls", (edit desk) => desk.call_filters())
  @heap.close_scope(scope)
  @note(@heap.used())
}

fn main() {
  words = Env.args().map(word => word.utf8_lossy())
  batches = if words.has("once") { 1 } else { 3 }
  var desk = Desk(words)
  desk.timed("setup", (edit it) => it.fill_catalog())
  for number in 0..batches * photos_in_batch { desk.process(number) }

  Console.print(
    "{desk.heap.collections} collections, {desk.queued} queued, digest {desk.digest.hex(16)}"
  )

  // A collection's time counts toward the part that needed it.
  io.print_error(desk.times.map((part, time) => "{part} {time.ms()} ms").join(", "))
}
