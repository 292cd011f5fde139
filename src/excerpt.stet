// An unbroken run of the log's lines, each with its line break.

pub data Excerpt {
  lines: List<u8> = [],
  follows_skip: Bool = false,  // The part of the log just before these lines was passed over.
  was_there: Bool = false,     // The log already held these lines when it was first read.
}
