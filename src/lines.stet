// A line ends at LF, CR LF or a lone CR. The library's readers would run on past a lone CR.
import io

const ending_bytes = ascii_set("\r\n")
const byte_order_mark = "\u{feff}"

// Returns a whole file's text with no byte order mark, and with LF as every ending.
pub fn normalized(text: Str) -> Text {
  text.trim_prefix(byte_order_mark).replace("\r\n", "\n").replace("\r", "\n")
}

pub unique type LineReader {
  input: io.Reader,
  follows_cr: Bool = false,
  pub readonly line_number: Int = 0,  // That of the latest line, counted from 1.
}

pub fn LineReader.new(take input: io.Reader) -> LineReader { LineReader { input } }

// Returns the next line without its ending, or none at the end of the input.
pub fn LineReader.read_line(edit self) -> Text? {
  // A line is returned at its CR, since an LF may never come. So it's here that one is passed over.
  if @follows_cr and @input.fill(1) > 0 and @input.buffered()[0] == '\n' { @input.skip(1) }
  if @input.fill(1) == 0 { return none }

  var line = List<u8>()
  while @input.fill(1) > 0 {
    end = @input.buffered().find_in(ending_bytes) else @input.buffered().size
    line.extend(@input.buffered()[..end])
    @input.skip(end)
    if @input.buffered().first() is some(ending) {
      @follows_cr = ending == '\r'
      @input.skip(1)
      break
    }
  }

  @line_number += 1
  text = line.utf8_lossy()
  if @line_number == 1 { text.trim_prefix(byte_order_mark) } else { text }
}
