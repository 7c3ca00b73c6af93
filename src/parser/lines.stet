// Turns one line of a plan into words. The rules on quotes, comments and odd characters are here.
part of parser

// A line that isn't blank, without its comment. A quoted message or question is one word, which
// keeps its quotes so that it's never taken for a word of the format.
type Line { number: Size, words: List<Text> }

fn Line.rejection(self, reason: Str) -> Rejection { Rejection { line: @number, reason } }

// Returns none if the line is blank or is only a comment.
fn read_line(number: Size, written: Str) -> Line? {
  reject_unusual_line_break(number, written)
  var words = List<Text>()
  rest = read_past_quotes(written, edit words)
    else fail Rejection { line: number, reason: "the closing quote is missing" }
  comment_start = read_up_to_comment(rest, edit words)
  if words.is_empty() { return none }

  line = Line { number, words }
  if comment_start is some(word) { reject_doubtful_comment(line, word) }
  reject_unusual_space(line)
  line
}

// If the line has a quoted message or question, this adds the words up to its closing quote. It
// returns what's left to read, or none if that quote is missing. Other quotes are ordinary
// characters.
fn read_past_quotes(written: Str, edit words: List<Text>) -> Str? {
  (before, some(opened)) = written.cut('"') else return written
  if not leads_to_wording(before) { return written }

  (wording, after) = opened.cut('"')
  for word in before.words() { words.push(word) }
  words.push("\"{wording}\"")
  after
}

// Whether a message or a question begins right after this part of a line.
fn leads_to_wording(start: Str) -> Bool {
  start.trim_end() != start
    and start.words().list() is ["send" | "if"] | ["wait", _, "day" | "days", "or", "until"]
}

// Adds the words before any comment, and returns the one that begins it.
fn read_up_to_comment(text: Str, edit words: List<Text>) -> Str? {
  for word in text.words() {
    if word.starts_with("#") { return word }
    words.push(word)
  }

  none
}

// After an unquoted message, a word such as `#1` may be meant as more of it. So only a `#` that
// stands alone begins a comment there.
fn reject_doubtful_comment(line: Line, comment_start: Str) {
  if comment_start == "#" or line.words[0] != "send" { return }
  if line.words.get(1) is some(message) and message.starts_with("\"") { return }

  advice = "put the wording in straight quotes, or a space after the `#`"
  fail line.rejection("`{comment_start}` may be wording or a comment, so {advice}")
}

// Editors disagree on whether these begin a new line, so either guess could lose a step or make one
// up. One that's only blank space at an end of the line does no harm.
fn reject_unusual_line_break(number: Size, written: Str) {
  for c in written.trim().chars {
    if c is '\r' | '\u{b}' | '\u{c}' | '\u{85}' | '\u{2028}' | '\u{2029}' {
      reason = "{code_of(c)} may be a line break, but a line has to end with LF or CR LF"
      fail Rejection { line: number, reason }
    }
  }
}

// Only ASCII spaces part words. Any other in the first word would hide what the line is, and could
// make a step into a label.
fn reject_unusual_space(line: Line) {
  for c in line.words[0].chars {
    if c.is_space() {
      advice = "delete it or type one in its place"
      fail line.rejection("{code_of(c)} isn't an ordinary space, so {advice}")
    }
  }
}

fn code_of(c: Char) -> Text { "U+{Int(c).hex(4).upper_ascii()}" }
