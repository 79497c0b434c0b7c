type Change = add(u8, u8) | remove(u8)

const size = 8

fn share_a_byte(a: Part, b: Part) -> Bool {
  List.filled_by(size, at => at).any(at => a.start <= at < a.end and b.start <= at < b.end)
}

test "it overlaps just the parts that share a byte with one of its own" (changes: List<Change>) {
  var bag = PartBag(), plain = List<Part>()
  for change in changes {
    match change {
      :add(a, b) => {
        (from, to) = (a % (size + 1), b % (size + 1))
        added = Part { start: min(from, to), end: max(from, to) }
        bag.add(added)
        plain.push(added)
      }
      :remove(index) => if not plain.is_empty() { bag.remove(plain.remove(index % plain.size)) }
    }

    expect bag.is_empty() == plain.is_empty()
    for at, own in plain {
      others = plain[..at] + plain[at + 1..]
      expect bag.is_shared(own) == others.any(other => share_a_byte(other, own))
    }

    for end in 0..=size {
      for start in 0..=end {
        probe = Part { start, end }
        expect bag.overlaps(probe) == plain.any(other => share_a_byte(other, probe))
      }
    }
  }
}
