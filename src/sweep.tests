// Shows one reader's offsets to a file of 1,600 bytes, whose header may be 100.
fn after(offsets: [Size]) -> Sweep {
  var sweep = Sweep.new(1600), previous: Size? = none
  for offset in offsets {
    has_arrived = if previous is some(before) { offset < before } else { true }
    sweep.observe(Look { lowest: offset, furthest: offset, has_arrived })
    previous = offset
  }

  sweep
}

fn climb(from: Size, to: Size, step: Size = 50) -> List<Size> {
  var offsets = List<Size>(), at = from
  while at <= to {
    offsets.push(at)
    at += step
  }

  offsets
}

fn place(offsets: [Size]) -> (Int, Int) {
  sweep = after(offsets)
  (sweep.pass, sweep.reach)
}

test "a hop to the header is not a pass" {
  expect place(climb(0, 800) + [10, 850]) == (1, 850)
  expect place(climb(0, 800) + [0, 20, 40, 60, 80, 800, 850]) == (1, 850)
  expect place(climb(0, 800) + [0, 20, 760, 790, 820]) == (1, 820)
  expect place(climb(0, 1600) + [0, 20, 40]) == (1, 1600)
}

test "a move back is in doubt until the converter returns or reads on" {
  expect after(climb(0, 800) + [10]).is_in_doubt()
  expect not after(climb(0, 800) + [10, 800]).is_in_doubt()
  expect not after(climb(0, 1600) + climb(0, 150)).is_in_doubt()
}

test "reading again from the start is a pass" {
  expect place(climb(0, 1600) + climb(0, 150)) == (2, 150)
  expect place(climb(0, 1550) + climb(30, 1600) + climb(20, 420)) == (3, 420)
  expect place(climb(0, 1600) + [300, 700, 1100]) == (2, 1100)
  expect place(climb(0, 1600) + [50, 110, 0, 170]) == (2, 170)
  expect place(climb(0, 1600) + [0, 5, 0, 0] + climb(50, 150)) == (2, 150)
}

test "a pass that starts over from the middle takes more evidence than one from the start" {
  expect place(climb(0, 1000) + climb(0, 250) + [1050]) == (1, 1050)
  expect place(climb(0, 1000) + climb(0, 300)) == (2, 300)
}

test "an overlap is not a pass" { expect place(climb(0, 1200) + climb(700, 1300)) == (1, 1300) }

test "a look at an index at the end is not progress" {
  expect place([1550, 1580, 1600] + climb(0, 400)) == (1, 400)
  expect place(climb(0, 900) + [1590, 1600, 950]) == (1, 950)
}

test "a look a little way into a huge file is not progress" {
  var sweep = Sweep.new(1 << 40)
  for mebibytes in [50_000, 0, 100, 200, 300] {
    offset = mebibytes << 20
    sweep.observe(Look { lowest: offset, furthest: offset, has_arrived: mebibytes == 0 })
  }

  expect (sweep.pass, sweep.reach) == (1, 300 << 20)
}

test "a leap is believed once reading goes on from it" {
  expect place([0, 50, 900]) == (1, 50)
  expect place([0, 50, 900, 950, 1010]) == (1, 1010)
  expect place([0, 267, 1, 534]) == (1, 534)
}

test "a first leap is where it seems to be, until it reads on from the start" {
  expect after([900, 920]).position() == 920
  expect after([900, 0]).position() == 900
  expect after([900, 0, 20]).position() == 20
  expect after([900, 0, 20, 0]).position() == 20
  expect after([900, 0, 20, 910]).position() == 910
  expect after([80, 1590, 0, 20]).position() == 80

  var reopened = after([1590])
  reopened.close()
  reopened.observe(Look { lowest: 0, furthest: 0, has_arrived: true })
  expect reopened.position() == 0
}

test "a closed file counts in full only if it was read nearly to its end" {
  for (last, expected) in [(1500, 1600.0), (50, 50.0), (800, 800.0)] {
    var sweep = after(climb(0, last))
    sweep.close()
    expect sweep.bytes_done() == expected
  }
}

type Step = Int where 5 <= it <= 300
type Passes = Int where 1 <= it <= 4
type InHeader = Int where 0 <= it <= 100

test "passes are counted at any speed, whatever hops come between" (
  step: Step,
  passes: Passes,
  hops: [(u8, InHeader)],
) {
  var offsets = List<Size>()
  for _ in 0..passes {
    for index, offset in climb(0, 1600, step) {
      offsets.push(offset)
      for (when, target) in hops {
        if Int(when) == index and target < offset { offsets.push(target) }
      }
    }
  }

  expect after(offsets).pass == passes
}
