// Shows that reading a file again is counted. Only claims use this code.
part of sweep

pub fn Sweep.having_seen(self, look: Look) -> Sweep {
  require look.furthest <= @size

  var sweep = copy self
  sweep.observe(look)
  sweep
}

// Whether an unsplit file that was read to its end, and perhaps looked at in its header since, is
// seen three times or more as it's read from its first half, through more than a header's worth.
spec fn Sweep.is_read_again(self, offsets: [Size]) -> Bool {
  @split() is none
    and @is_near_end()
    and (if @detour is some(hop) { hop.start <= hop.at <= @header_bytes() })
    and offsets.size >= 3
    and (every j in 0..offsets.size {
      every i in 0..j { offsets[i] < offsets[j] }
    })
    and offsets[0] < @reach / 2
    and offsets[0] + @header_bytes() < offsets[offsets.size - 1] < @reach - @header_bytes()
}

pub fn Sweep.pass_after(self, offsets: [Size]) -> Int {
  proved require @is_read_again(offsets)

  // That's exactly one more pass, at any size and speed.
  claim result == @pass + 1

  var sweep = copy self
  for index, offset in offsets {
    invariant if index == 0 {
      sweep == self
    } else {
      latest = offsets[index - 1]
      is_counted = sweep.pass == @pass + 1 and sweep.reach <= latest
      is_pending = sweep.pass == @pass
        and sweep.reach == @reach
        and sweep.stride == @stride
        and sweep.detour is some(detour)
        and detour.start <= offsets[0]
        and detour.at == latest
        and (index < 2 or detour.has_moved_on)
        and (index < 3 or latest <= offsets[0] + @header_bytes())
      is_counted or is_pending
    }

    sweep.observe(Look { lowest: offset, furthest: offset, has_arrived: index == 0 })
  }

  sweep.pass
}
