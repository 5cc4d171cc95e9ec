test whole_lines_size {
  "", 0        => 0
  "a", 0       => 0
  "a\nb", 0    => 2
  "a\nb\r", 0  => 2
  "a\nb\rc", 0 => 4
  "abc", 2     => 0
  "ab\rc", 3   => 3
  "ab\r\nc", 3 => 4
  "ab\r\r", 3  => 3
}
