// Turns a report's lines into what's printed.
import printf
import unicode

// Titles and file names are other people's text, which mustn't be able to redraw the terminal.
pub fn text_of(lines: [Text]) -> Text {
  var text = ""
  for line in lines { text.add("{printf.replace_control_chars(line)}\n") }
  text
}

pub fn table_lines(rows: [List<Text>], alignments: [unicode.Align]) -> List<Text> {
  unicode.format_table(rows, alignments).lines().map(line => "{line}")
}

pub fn digit_count(number: Int) -> Int {
  if number == 0 { 1 } else { u64(number).ilog10() + 1 }
}

const spaces = " ".repeat(16)

pub fn add_spaces(edit out: Text, count: Int) {
  for done in 0..count by spaces.size { out.add(spaces[..min(count - done, spaces.size)]) }
}
