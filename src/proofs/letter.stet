// Lemmas about the lines of a request.
part of letter

proof fn lines_read_back(lines: [[u8]]) {
  require lines.size > 0 and are_single_lines(lines)
  claim lines.join("\n").parts('\n') == lines

  earlier = lines[..lines.size - 1]
  if earlier.size > 0 { lines_read_back(earlier) }
}

proof fn keeps_all(lines: [[u8]]) {
  require every line in lines { not line.starts_with("    (") }
  claim without_remarks(lines) == lines
}
