// Turns a report's lines into what's printed.
import printf

// Titles and file names are other people's text, which mustn't be able to redraw the terminal.
pub fn text_of(lines: [Text]) -> Text {
  var text = ""
  for line in lines { text.add("{printf.replace_control_chars(line)}\n") }
  text
}
