// The rules that apply and fit both read their input by: line endings, comments, the closing line
// `end` and the numbers of bad lines. What a line says is for changes.stet or box_lines.stet.
import io

// Changes and boxes are refused for these in the same words.
pub const negative_amount = "the amount is negative"
pub const total_too_large = "the total would be over 9223372036854775807"

pub const inner_cr = "there's text after a CR, but lines have to end in LF or CR LF"
pub const after_end = "only blank lines and comments may follow `end`"

// Why a line is refused.
pub data Mistake { message: Text }

// `is_cut` means that the input stops at this line, without the `end` that it needs.
pub data BadLine { number: Int, message: Text, is_cut: Bool }
pub data NoEnd {}

// What has been read so far, apart from blank lines and comments.
pub type Progress = nothing_yet | some_lines | ended

pub type Input {
  reader: io.Reader,
  pub readonly require_end: Bool,
  pub readonly progress: Progress = :nothing_yet,
}

// Reads standard input if there's no path.
pub fn open(path: Path?, require_end: Bool) -> Input {
  Input { reader: io.reader_or_stdin(path), require_end }
}

// Reads all of the input, and passes `handle` the content of each line that has any, other than
// `end`. It stops at the first mistake.
pub fn Input.each_line<E>(edit self, handle: fn([u8]) fails Mistake | E) {
  var number = 0
  while @reader.read_line() is some(line) {
    invariant @progress == old @progress or has_read_content()
    invariant @progress is not :ended or old @progress is :ended or has_read_end()

    number += 1
    {
      if @accept(line) is some(text) { handle(text) }
    } catch Mistake(mistake) {
      is_cut = @lacks_end() and @reader.fill(1) == 0
      fail BadLine { number, message: mistake.message, is_cut }
    }
  }

  if @lacks_end() { fail NoEnd {} }
}

// Returns the line's content, unless it has none or is `end`.
fn Input.accept(edit self, line: [u8]) -> [u8]? {
  claim if succeeds and result is some(text) { text == content_of(line) and not text.is_empty() }

  // A blank line or a comment is no progress, and only `end` ends the input.
  claim if @progress != old @progress { not content_of(line).is_empty() }
  claim if @progress is :ended and old @progress is not :ended { content_of(line) == "end".bytes }

  if line.trim_end().has('\r') { fail Mistake { message: inner_cr } }

  text = line.cut('#').0.trim()
  if text.is_empty() { return none }
  if @progress is :ended { fail Mistake { message: after_end } }

  @progress = if text == "end".bytes { :ended } else { :some_lines }
  if @progress is :ended { none } else { text }
}

fn Input.lacks_end(self) -> Bool { @require_end and @progress is not :ended }

// A line's content is what's left without its comment, and without the blank space at either end.
spec fn content_of(line: [u8]) -> [u8] { line.cut('#').0.trim() }

// A line has been accepted that was more than blank space and a comment.
pub spec fn has_read_content() -> Bool {
  any Input.accept(_, line) returned _ { not content_of(line).is_empty() }
}

pub spec fn has_read_end() -> Bool {
  any Input.accept(_, line) returned _ { content_of(line) == "end".bytes }
}

// All of the input has been read, and no line has broken these rules.
pub spec fn has_read_all() -> Bool {
  last io.Reader.read_line returned none and Input.accept never failed
}
