// An unbroken run of the log's lines, each with its line break.

pub data Excerpt {
  lines: List<u8> = [],
  follows_passed_over: Bool = false,  // The part just before these lines was passed over.
  was_there: Bool = false,            // The log already held these lines when it was first read.
}
