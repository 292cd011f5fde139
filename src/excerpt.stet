// The lines that have been read from the log, and where a part of it was passed over.

pub data Excerpt {
  // If parts were passed over, these lines came before the last of them, and `lines` came after it.
  earlier_lines: List<u8>? = none,
  lines: List<u8> = [],
}

pub fn Excerpt.pass_over(edit self) {
  @earlier_lines = (@earlier_lines.take() else []) + replace(edit @lines, [])
}

pub fn Excerpt.append(edit self, next: Excerpt) {
  if next.earlier_lines is some(earlier) {
    @lines.extend(earlier)
    @pass_over()
  }

  @lines.extend(next.lines)
}
