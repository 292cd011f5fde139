// Each step is a byte that's read, or none for a part that's passed over.
fn excerpt_of(steps: [u8?]) -> Excerpt {
  var excerpt = Excerpt {}
  for step in steps {
    if step is some(byte) { excerpt.lines.push(byte) } else { excerpt.pass_over() }
  }

  excerpt
}

test "joined excerpts keep every byte, and divide them at the last part that was passed over" (
  first: List<u8?>,
  second: List<u8?>,
) {
  var joined = excerpt_of(first)
  joined.append(excerpt_of(second))
  steps = first + second
  last = steps.find_last_where(step => step is none)
  expect joined.earlier_lines == last.map(at => steps[..at].filter_map(step => step))
  expect joined.lines == steps[(last else 0)..].filter_map(step => step)
}
