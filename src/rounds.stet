// Follows passes over the whole folder, and says which of them a file's reading belongs to.
//
// A file's own offsets take a while to tell a pass from a hop. That's only waited for in the first
// file of a pass. Once the pass is under way, each file that's taken up belongs to it.
import ./sweep { Look, Sweep }

// A file that's read again before others have moved in this many samples is being retried, or is
// having all its passes at once.
const moves_to_be_away = 4

// Where the reading of a file has got. If it has gone back, `pass_in_doubt` may have begun.
pub data Place { pass: Int, offset: Size, pass_in_doubt: Int? = none }

data Turn {
  pass: Int = 1,
  readings: Int = 0,          // how many its sweep has believed
  round: Int = 0,             // the pass in which it was last taken up and read
  is_taken_up: Bool = false,  // whether it's been taken up since, and that isn't believed yet
  offset: Size = 0,
  last_move: Int = 0,
}

pub type Rounds {
  under_way: Int = 1,
  moves: Int = 0,  // the samples in which an offset moved
  turns: Map<Text, Turn> = Map(),
  bytes_in_pass: Map<Int, F64> = Map(),  // the size of the files that have reached each pass
}

pub fn Rounds.new() -> Rounds { Rounds {} }

// Whether no file is in a later pass than this, and none is under way.
pub spec fn Rounds.is_within(self, pass: Int) -> Bool {
  1 <= pass and @under_way <= pass and every _, turn in @turns { turn.pass <= pass }
}

pub spec fn Rounds.pass_of(self, name: Str) -> Int { @turns.get(name)?.pass else 1 }

// Whether `sweep` has just shown one more reading of a file that has been read before.
pub spec fn Rounds.is_read_again(self, name: Str, look: Look, sweep: Sweep) -> Bool {
  @turns.get(name) is some(turn) and turn.is_read_again(look, sweep)
}

// Call this before observing the looks of a sample that has any.
pub fn Rounds.count_move(edit self) { @moves += 1 }

// `sweep` has already seen `look`. A pass is over once it has reached files of `whole_pass` bytes.
pub fn Rounds.observe(edit self, name: Str, look: Look, sweep: Sweep, whole_pass: F64) {
  // A pass over the folder only begins when a file's own offsets show one more reading of it.
  claim if @under_way != old @under_way { sweep.pass > ((old @turns).get(name)?.readings else 0) }

  // It's never taken back.
  claim @under_way >= old @under_way

  // A look at a header takes nothing to a later pass.
  claim every pass: Int {
    if look.furthest <= sweep.header_bytes() and (old self).is_within(pass) { @is_within(pass) }
  }

  // When a file's offsets show another reading, it joins the pass that's under way, or else goes on
  // to its next. Either way it has left pass 1.
  claim if (old @turns).get(name) is some(was) and was.is_read_again(look, sweep) {
    pass = @pass_of(name)
    pass >= 2 and (pass == @under_way or pass > min(was.pass, was.readings))
  }

  // If the converter came back to it from others, and the pass before is over, that pass is under
  // way.
  claim if (old @turns).get(name) is some(was)
      and was.is_read_again(look, sweep)
      and was.is_taken_up {
    pass = @pass_of(name)
    if ((old @bytes_in_pass).get(pass - 1) else 0.0) >= whole_pass { @under_way >= pass }
  }

  claim every other: Text {
    other == name or @turns.get(other) == (old @turns).get(other)
  }

  edit turn = @turns.get_or_insert(name, Turn { is_taken_up: true })
  if look.has_arrived and sweep.is_put_down() and @moves - turn.last_move > moves_to_be_away {
    turn.is_taken_up = true
  }

  turn.last_move = @moves
  turn.offset = look.sum?.reread else look.lowest
  readings = if sweep.pass == 1 and not sweep.is_past_header() { 0 } else { sweep.pass }
  if readings <= turn.readings or look.furthest <= sweep.header_bytes() { return }

  if turn.belongs_to(@under_way) {
    turn.pass = @under_way
  } else if turn.readings > 0 {
    turn.pass = turn.next_pass(@under_way)
  }

  if turn.is_taken_up {
    turn.round = turn.pass
    is_last_over = (@bytes_in_pass.get(turn.pass - 1) else 0.0) >= whole_pass
    if is_last_over { @under_way = max(@under_way, turn.pass) }
  }

  turn.readings = readings
  turn.is_taken_up = false
  @bytes_in_pass.get_or_insert(turn.pass, 0.0) += F64(sweep.size)
}

spec fn Turn.is_read_again(self, look: Look, sweep: Sweep) -> Bool {
  @pass >= 1 and 1 <= @readings < sweep.pass and look.furthest > sweep.header_bytes()
}

fn Turn.belongs_to(self, pass: Int) -> Bool { @is_taken_up and pass > max(@round, 1) }

// A file that was first read during pass 2 may have had a worker that lagged, so reading it again
// doesn't make a third.
fn Turn.next_pass(self, under_way: Int) -> Int { min(@pass + 1, max(@readings + 1, under_way)) }

// Whether the file was read again at once, and so has a pass of its own.
pub fn Rounds.is_retry(self, name: Str) -> Bool {
  @turns.get(name) is some(turn) and turn.pass > max(turn.round, @under_way)
}

// The file has to have been observed.
pub fn Rounds.place(self, name: Str, sweep: Sweep) -> Place {
  claim every pass: Int {
    if @is_within(pass) { result.pass <= pass }
  }

  claim result.pass == @pass_of(name) or (result.pass == @under_way and @under_way >= 2)

  turn = @turns.get(name) else panic("it has been observed")
  if turn.belongs_to(@under_way) { return Place { pass: @under_way, offset: turn.offset } }

  pass_in_doubt: Int? = if sweep.is_in_doubt() { turn.next_pass(@under_way) } else { none }
  Place { pass: turn.pass, offset: sweep.position(), pass_in_doubt }
}
