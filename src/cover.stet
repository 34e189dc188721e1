// The bytes of a file that have been read, each counted once.

// This leaves out the byte at `to`.
pub data Extent { from: Size, to: Size } where from <= to

pub fn Extent.length(self) -> Size { @to - @from }

pub type Cover {
  size: Size,
  extents: List<Extent> = [],  // in order, with gaps between them
  pub readonly bytes: Size = 0,
}

pub fn Cover.new(size: Size) -> Cover { Cover { size } }

pub fn Cover.add(edit self, from: Size, to: Size) {
  require from <= to <= @size

  if from == to { return }
  var joined = Extent { from, to }
  index = @extents.partition_point(extent => extent.to < from)
  while @extents.get(index) is some(next) and next.from <= to {
    joined = Extent { from: min(joined.from, next.from), to: max(joined.to, next.to) }
    @bytes -= next.length()
    _ = @extents.remove(index)
  }

  @bytes += joined.length()
  @extents.insert(index, joined)
}

// The unread bytes around the one at this offset, if the file has that byte and it's unread.
pub fn Cover.gap_at(self, offset: Int) -> Extent? {
  index = @extents.partition_point(extent => extent.to <= offset)
  gap = Extent {
    from: @extents.get(index - 1)?.to else 0,
    to: @extents.get(index)?.from else @size,
  }

  if gap.from <= offset < gap.to { gap } else { none }
}

type Offset = Int where 0 <= it <= 20

test "a cover agrees with a flag for each byte" (added: [(Offset, Offset)]) {
  var cover = Cover.new(20), is_read = [false; 20]
  for (one, other) in added {
    cover.add(min(one, other), max(one, other))
    for offset in min(one, other)..max(one, other) { is_read[offset] = true }

    expect cover.bytes == is_read.count(flag => flag)
    for offset in 0..20 {
      from = (is_read[..offset].find_last_where(flag => flag) else -1) + 1
      to = offset + (is_read[offset..].find(true) else (20 - offset))
      expected: Extent? = if is_read[offset] { none } else { Extent { from, to } }
      expect cover.gap_at(offset) == expected
    }
  }
}
