// How far the addresses that the host sees have drifted from the objects' offsets.
//
// A sweep removes garbage that the host still sees, which leaves addresses further on. A collection
// may leave holes that the host no longer sees, which does the opposite.

// From `start` up to the next entry, addresses are `shift` bytes further on.
type Stretch { start: Size, shift: Int }

const page_size = 1024

pub type Gaps {
  stretches: List<Stretch> = [],
  before_page: List<Int> = [],  // How many start before each page, up to the last one's page.
  pub readonly last_shift: Int = 0,
}

pub fn Gaps.new() -> Gaps { Gaps {} }

// Sets the shift from an offset on. Offsets have to come in order.
pub inline fn Gaps.shift_from(edit self, start: Size, shift: Int) {
  if shift == @last_shift { return }
  @last_shift = shift
  if edit @stretches.last() is some(last) and last.start == start {
    last.shift = shift
  } else {
    while @before_page.size * page_size <= start { @before_page.push(@stretches.size) }
    @stretches.push(Stretch { start, shift })
  }
}

pub fn Gaps.shift_at(self, offset: Size) -> Int {
  page = offset / page_size
  first = @before_page.get(page) else return @last_shift
  in_page = @stretches[first..@before_page.get(page + 1) else @stretches.size]
  @stretches.get(first + in_page.partition_point(stretch => stretch.start <= offset) - 1)?.shift
    else 0
}

pub fn Gaps.clear(edit self) {
  @stretches.clear()
  @before_page.clear()
  @last_shift = 0
}
