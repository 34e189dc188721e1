// What's seen of a conversion from outside. It comes from /proc, or from a trace.
import json { Json }

// A time since the watch or the converter began. The bound is about 300 years.
pub type Seconds = F64 where 0.0 <= it <= 1e10

// A file in the input folder. Its name is its path below that folder.
pub data Input { name: Text, size: Size }
pub Input is Json

// A descriptor that has an input file open.
pub data Handle { pid: Int = 1, fd: Int, file: Text, offset: Size }
pub Handle is Json

// `bytes_read` is the kernel's count of all that the converter has ever read, from any file or
// pipe.
pub data Sample {
  at: Seconds,
  handles: List<Handle> = [],
  processes: Size = 1,
  bytes_read: Size? = none,
}

pub Sample is Json {
  handles as "open"
  bytes_read as "read"
}

// What's known when the watch begins. `joined_after` is the converter's age then, or none if it's
// watched from its start.
pub data Setup { converter: Text, joined_after: Seconds? = none, inputs: List<Input> }
pub Setup is Json

// How a watch ended. Only a process's parent learns whether it succeeded, so for others it has just
// `ended`.
pub type Ending = succeeded | failed | ended | still_running
pub Ending is Json
