// How a text's event lines follow from its first line.
part of log_file

proof fn first_line_splits_off(text: [u8], line: [u8]) {
  require text == line or (line + ['\n']).is_prefix_of(text)
  claim event_lines(text) == event_lines(line) + event_lines(text[min(line.size + 1, text.size)..])
  claim if text != line { unended_line(text) == unended_line(text[line.size + 1..]) }

  if text != line { parts_join(line, '\n', text[line.size + 1..]) }
}
