part of spacing

// By induction on the lines in `head`.
proof fn replacing_keeps_other_lines(head: [u8], was: [u8], now: [u8], tail: [u8]) {
  require not was.has('\n'), not now.has('\n')

  claim every number: Int {
    number == head.count_of('\n') + 1 or is_line_kept(head + was + tail, head + now + tail, number)
  }

  decreases head.size

  if head.find('\n') is some(at) {
    (first, rest) = (head[..at], head[at + 1..])
    replacing_keeps_other_lines(rest, was, now, tail)
    prove head == first + ['\n'] + rest
    parts_join(first, '\n', rest + was + tail)
    parts_join(first, '\n', rest + now + tail)
    prove every number: Int {
      if is_line_kept(rest + was + tail, rest + now + tail, number - 1) or number == 1 {
        is_line_kept(head + was + tail, head + now + tail, number)
      }
    }
  } else if tail.find('\n') is some(at) {
    (first, rest) = (tail[..at], tail[at + 1..])
    parts_join(head + was + first, '\n', rest)
    parts_join(head + now + first, '\n', rest)
  }
}
