// A line ends at a line feed. An editor may also start a new one at a carriage return, and so show
// a ballot or a project where this program would only see more of a comment or a title.

pub const inner_return_message = "a carriage return is in the middle of this line"

pub fn has_inner_return(line: [u8]) -> Bool {
  claim result == not is_one_line(line)

  line.trim().has('\r')
}

// No carriage return has something other than white space both before and after it.
pub spec fn is_one_line(line: [u8]) -> Bool {
  every at in 0..line.size {
    line[at] != '\r' or is_white(line, 0, at) or is_white(line, at, line.size)
  }
}

pub spec fn is_white(text: [u8], from: Int, to: Int) -> Bool {
  every at in from..to { text.get(at) is some(byte) and byte.is_space() }
}
