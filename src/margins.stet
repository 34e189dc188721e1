// Nothing shows where a file's header ends, or where an index at its back begins. So each is taken
// to lie within a fixed share of the file. That has to be large enough to hold one, and small
// enough that a real pass soon leaves it.

const parts_per_file = 16

// Reading isn't believed until it's past the header, which would take gigabytes in a huge file.
const max_header_bytes = 64 << 20

// The start of a file, where an offset is no evidence of reading or of a pass.
pub fn header(file_bytes: Size) -> Size { min(file_bytes / parts_per_file, max_header_bytes) }

// The start of a file, where a move back may be a hop. One that lands further in counts toward
// offsets that jump about. No reading waits to be believed here, so this needs no cap.
pub fn front(file_bytes: Size) -> Size { file_bytes / parts_per_file }

// The end of a file, which may be an index, or be read between two samples. It has no cap either.
pub fn back(file_bytes: Size) -> Size { file_bytes / parts_per_file }

// The most that the headers of several files can hold. The cap is for each file, and so it can't be
// applied to their total.
pub fn all_headers(total_bytes: F64) -> F64 { total_bytes / F64(parts_per_file) }

expect [1600, 1 << 40].map(size => (header(size), front(size), back(size)))
  == [(100, 100, 100), (64 << 20, 1 << 36, 1 << 36)]
