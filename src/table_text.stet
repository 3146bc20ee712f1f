// Says how a table's text is laid out. Its declarations come first, then the column names, and then
// a row for each state that can occur:
//
//   temperature,equipment,actions
//   18.5,idle,low high
//
// If it declares `rows counted`, it ends with their number, in a closing line such as `rows 1`.
//
// A # starts a comment, and blank lines are ignored. After a declaration, the # has to stand apart.
//
// Nothing here runs: it's what the reader is proved against. What each kind of line means is in
// declarations.stet, ban_text.stet and row_text.stet.

pub spec fn content_of(line: [u8]) -> [u8] { line.cut('#').0.trim() }

// Whether only white space follows any carriage return, which some editors take for a line end.
pub spec fn is_one_line(line: [u8]) -> Bool {
  every i, byte in line {
    if byte == '\r' {
      every j in i..line.size { line[j].is_space() }
    }
  }
}

// The column names are the first line that has a comma, with at most one word before it.
pub spec fn has_column_names(lines: [[u8]]) -> Bool {
  any line in lines { is_column_names(content_of(line)) }
}

pub spec fn is_column_names(content: [u8]) -> Bool {
  content.has(',') and content.cut(',').0.word_list().size <= 1
}

// A table's rows are the lines after its column names that have anything but a comment, apart from
// a closing line.
pub spec fn rows_in(lines: [[u8]]) -> List<List<u8>> {
  last = lines.last() else return []
  earlier = lines[..lines.size - 1]
  content = content_of(last)
  is_row = has_column_names(earlier)
    and not content.is_empty()
    and not (is_counted(earlier) and is_closing_line(content))
  if is_row { rows_in(earlier) + [content] } else { rows_in(earlier) }
}

pub spec fn declares_counting(line: [u8]) -> Bool {
  words = line.word_list()
  words.size == 2 and words[0] == "rows".bytes and words[1] == "counted".bytes
}

// Whether a line before the column names says `rows counted`.
pub spec fn is_counted(lines: [[u8]]) -> Bool {
  last = lines.last() else return false
  is_counted(lines[..lines.size - 1])
    or (not has_column_names(lines) and declares_counting(content_of(last)))
}

pub spec fn is_closing_line(content: [u8]) -> Bool {
  words = content.word_list()
  content.starts_with("rows")
    and words.size == 2
    and words[0] == "rows".bytes
    and every byte in words[1] { byte.is_digit() }
}

// Whether it's a closing line that gives this number.
pub spec fn gives_count(content: [u8], count: Int) -> Bool {
  is_closing_line(content) and value_of_digits(content.word_list()[1], 10) == count
}

// Whether there's a closing line that gives the number of rows before it.
pub spec fn is_closed(lines: [[u8]]) -> Bool {
  last = lines.last() else return false
  earlier = lines[..lines.size - 1]
  is_closed(earlier)
    or (is_counted(earlier)
      and has_column_names(earlier)
      and gives_count(content_of(last), rows_in(earlier).size))
}

// Whether only blank lines and comments follow such a line.
pub spec fn ends_when_closed(lines: [[u8]]) -> Bool {
  last = lines.last() else return true
  earlier = lines[..lines.size - 1]
  ends_when_closed(earlier) and if is_closed(earlier) { content_of(last).is_empty() }
}
