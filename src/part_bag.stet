// Some parts of one array, which may overlap or be equal.
//
// The parts that overlap a given one are those that start before its end, less those that have
// ended by its start. So two searches can count them, one among the starts and one among the ends.

import ./edges { Edges }
import ./parts { Part }

// About how many parts' edges stay in a core's own cache.
const most_in_cache = 50_000

// An empty part overlaps nothing, so it has no edges, and only counts toward the size.
pub type PartBag {
  size: Size = 0,
  starts: Edges = Edges(),
  ends: Edges = Edges(),
  members: ProofOnly<List<Part>> = proof_only([]),
}
  claim @size == @members.size
  claim every limit: Int {
    @starts.below(limit) == @members.count(part => part.start < part.end and part.start < limit)
  }
  claim every limit: Int {
    @ends.below(limit) == @members.count(part => part.start < part.end and part.end < limit)
  }

pub fn PartBag.new() -> PartBag {
  claim every part: Part { result.count(part) == 0 }

  PartBag {}
}

pub fn PartBag.is_empty(self) -> Bool {
  claim result == every part: Part { @count(part) == 0 }

  // An importer's proof needs this to find a part that's there.
  prove if @members.size > 0 { @count(@members[0]) > 0 }

  @size == 0
}

pub fn PartBag.add(edit self, part: Part) {
  claim every other: Part {
    @count(other) == (old self).count(other) + Int(other == part)
  }

  @prefetch(part)
  @size += 1
  @members = proof_only(@members + [part])
  if part.is_empty() { return }
  @starts.add(part.start)
  @ends.add(part.end)
}

pub fn PartBag.remove(edit self, part: Part) {
  proved require @count(part) > 0
  claim every other: Part {
    @count(other) == (old self).count(other) - Int(other == part)
  }

  // The part is one of those that start where it does, and one of those that end where it does.
  prove part.is_empty() or @starts.below(part.start + 1) >= @starts.below(part.start) + @count(part)
  prove part.is_empty() or @ends.below(part.end + 1) >= @ends.below(part.end) + @count(part)

  @prefetch(part)
  @size -= 1
  @members = proof_only(@members.without(@members.find_where(member => member == part) else 0))
  if part.is_empty() { return }
  @starts.remove(part.start)
  @ends.remove(part.end)
}

// Whether any of its parts shares a byte with this one.
pub fn PartBag.overlaps(self, part: Part) -> Bool {
  claim result == any other: Part { @count(other) > 0 and other.overlaps(part) }

  // The two searches differ by just the number of parts that overlap this one.
  prove if part.start < part.end {
    @starts.below(part.end) - @ends.below(part.start + 1)
      == @members.count(member => member.overlaps(part))
  }

  prove every member in @members { @count(member) > 0 }

  @prefetch(part)
  not part.is_empty() and @starts.count_below(part.end) > @ends.count_below(part.start + 1)
}

// Whether one of its own parts shares a byte with another, which may be equal to it.
pub fn PartBag.is_shared(self, part: Part) -> Bool {
  proved require @count(part) > 0
  claim result == any other: Part { @count(other) > Int(other == part) and other.overlaps(part) }

  // The part overlaps itself, so it's one of those that the searches count.
  prove if part.start < part.end {
    @starts.below(part.end) - @ends.below(part.start + 1)
      == @count(part) + @members.count(member => member != part and member.overlaps(part))
  }

  prove every member in @members { @count(member) > 0 }

  @prefetch(part)
  not part.is_empty() and @starts.count_below(part.end) > @ends.count_below(part.start + 1) + 1
}

inline fn PartBag.prefetch(self, part: Part) {
  if @size > most_in_cache {
    @starts.prefetch(part.start)
    @ends.prefetch(part.end)
  }
}

// How many times a part is in the bag.
pub spec fn PartBag.count(self, part: Part) -> Int {
  opaque

  claim result >= 0

  @members.count(member => member == part)
}
