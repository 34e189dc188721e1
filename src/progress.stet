// How much of a conversion is done, and at what pace, as a Gauge measures it.
import ./timeline { Stretch }
import ./tracker { Scope }

// Past this share of some reading, it's taken to be over.
pub const nearly_all = 0.98

// What the figures rest on.
pub type Basis = offsets | read_count

pub data Span { low: F64, high: F64 }

pub fn Span.middle(self) -> F64 { (@low + @high) / 2.0 }

// Other kinds of file may have been read before an attach. Each of `other_bytes` is a total of them
// that a range has to allow for, besides the size of the kinds that were opened.
pub data Doubt { opened_bytes: F64, other_bytes: List<F64> }

pub data Progress {
  basis: Basis,
  has_skims: Bool,  // whether the count makes up for offsets in files that went by too fast
  scope: Scope,
  done: Span,  // bytes, over all passes
  pass: Int,
  is_pass_counted: Bool,      // whether each rewind up to this pass was seen
  is_file_by_file: Bool,      // whether each file has all its passes before the next
  is_of_one_file: Bool,       // whether only the current file is in this pass, as in a retry
  folder_passes: Int,         // how many have covered more than a file or two
  least_passes: Int,          // how many the whole run makes, at least
  over_watch: List<Stretch>,  // the whole watch, and its last quarter
  over_pass: List<Stretch>,   // the same for this pass
  advances: Int,              // how many samples showed progress
  age: F64,
  quiet_seconds: F64,
  undecided_seconds: F64,  // for how long offsets have moved in a way that isn't believed yet
  is_stalled: Bool,
  doubt: Doubt? = none,  // if they'd explain the work with fewer passes
}

// The passes over the folder that have been begun, including the one that it's in.
pub fn Progress.passes_begun(self) -> Int {
  if @is_of_one_file { @least_passes } else { max(@pass, @least_passes) }
}

// Whether it's likely to have read the input this many times over.
pub fn Progress.has_read_all(self, folders: F64) -> Bool { @is_all(@done.middle(), folders) }

// The same at the most that it can have done, since a count of bytes read leaves that in doubt.
pub fn Progress.may_have_read_all(self, folders: F64) -> Bool { @is_all(@done.high, folders) }

fn Progress.is_all(self, bytes: F64, folders: F64) -> Bool {
  bytes >= nearly_all * folders * @scope.bytes
}

// Whether files of kinds that haven't been opened may yet be.
pub fn Progress.may_read_others(self) -> Bool {
  has_been_through = @pass > 1 and @done.low > @scope.bytes
  @scope.other_bytes > 0.0 and @scope.has_new_kind and not has_been_through
}

// The pass that `bytes` of work falls in, if each pass covers the whole folder.
pub fn pass_at(bytes: F64, scope: Scope) -> Int {
  spec folders = bytes / scope.bytes
  claim if folders <= 1.0 { result == 1 }
  claim if 1.0 < folders <= 1e9 { folders - 1e-5 <= F64(result) <= folders + 1.00001 }

  whole((bytes / scope.bytes).ceil())
}

// A tenth of a pass too many is put down to rereading.
pub fn passes_needed(done: Span, scope: Scope) -> Int {
  whole((done.low / scope.bytes - 0.1).ceil())
}

fn whole(passes: F64) -> Int { passes.to_int_clamped(1, Int.max_value()) }
