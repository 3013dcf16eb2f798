// Reads a script's words, numbers and punctuation. Keywords may be in any case, and names may not.
import scan

const digits = ascii_set("0123456789")
const word_bytes = ascii_set_where(c => c is 'a'..='z' | 'A'..='Z' | '0'..='9' | '_')

const reserved: List<Text> = [
  "and", "begin", "commit", "delete", "else", "failed", "for", "from", "if", "insert", "into",
  "not", "or", "release", "rollback", "savepoint", "schedule", "select", "session", "set", "table",
  "to", "update", "values", "where",
]

// A name, and where the script has it.
pub data Name { text: Text, offset: Size }

pub fn Name.is_variable(self) -> Bool { @text.starts_with("@") }

pub type Reader { scanner: scan.Scanner }

pub fn Reader.new(text: Str) -> Reader {
  // Only LF ends a line here, and in the scanner.
  proved require not text.has('\r')

  Reader { scanner: scan.new(text, scan.Comments { line: "#" }) }
}

// Returns where the next token starts.
pub fn Reader.offset(edit self) -> Size {
  _ = @scanner.skip_to_token()
  @scanner.offset()
}

pub fn Reader.is_at_end(edit self) -> Bool { @scanner.skip_to_token() is none }

// Returns whether the next token is on a later line than the last one that was read.
pub fn Reader.is_at_line_break(self) -> Bool {
  var ahead = copy @scanner
  _ = ahead.skip_to_token()
  ahead.text_since(@scanner.offset()).has('\n')
}

pub fn Reader.error_at(self, offset: Size, message: Str) -> scan.ParseError {
  @scanner.error_at(offset, message)
}

pub fn Reader.expected(edit self, what: Str) -> scan.ParseError {
  offset = @offset()
  word = @peek_word()
  next = @scanner.peek() else return @error_at(offset, "expected {what}, but the script ends")
  found: Text = if word.is_empty() { "{next}" } else { word }
  @error_at(offset, "expected {what}, but found '{found}'")
}

fn Reader.peek_word(self) -> Text {
  var ahead = copy @scanner
  ahead.eat_word(word_bytes)
}

// Consumes a keyword or a piece of punctuation, if it comes next.
pub fn Reader.eat(edit self, token: Str) -> Bool {
  if not token[0].is_letter() { return @scanner.eat_token(token) }
  @peek_word().equals_no_case_ascii(token) and not @scanner.eat_word(word_bytes).is_empty()
}

pub fn Reader.need(edit self, token: Str) {
  if not @eat(token) { fail @expected("'{token}'") }
}

pub fn Reader.is_at(self, token: Str) -> Bool {
  var ahead = copy self
  ahead.eat(token)
}

// A word is a keyword or a name.
pub fn Reader.is_at_word(self) -> Bool { is_word(@peek_word()) }

pub fn Reader.is_at_name(self) -> Bool {
  word = @peek_word()
  is_word(word) and not reserved.has(word.lower_ascii())
}

fn is_word(text: Str) -> Bool { not text.is_empty() and not text[0].is_digit() }

fn Reader.eat_name(edit self) -> Bool {
  @is_at_name() and not @scanner.eat_word(word_bytes).is_empty()
}

// A label starts a step.
pub fn Reader.is_at_label(self) -> Bool {
  var ahead = copy self
  ahead.eat_name() and ahead.eat(":")
}

pub fn Reader.name(edit self, what: Str) -> Name {
  if not @is_at_name() { fail @expected(what) }
  offset = @offset()
  Name { text: @scanner.eat_word(word_bytes), offset }
}

// A variable's name includes its @.
pub fn Reader.variable(edit self) -> Name {
  offset = @offset()
  if not @eat("@") { fail @expected("a variable, such as @seen") }
  word = @scanner.eat_while(word_bytes)
  if word.is_empty() {
    fail @error_at(offset, "expected a variable's name right after '@'")
  }

  Name { text: "@{word}", offset }
}

pub fn Reader.is_at_number(self) -> Bool {
  var ahead = copy @scanner
  _ = ahead.eat_token("-")
  not ahead.eat_word(digits).is_empty()
}

pub fn Reader.number(edit self) -> Int {
  if not @is_at_number() { fail @expected("a number") }
  offset = @offset()
  sign = if @eat("-") { "-" } else { "" }
  written = "{sign}{@scanner.eat_word(word_bytes)}"
  written.to_int() else fail @error_at(offset, "'{written}' isn't a 64-bit integer")
}

// Parses one or more items, with commas between them.
pub fn Reader.list<T, E>(edit self, parse_item: fn(edit Reader) -> T fails E) -> List<T> {
  var items: List<T> = [parse_item(edit self)]
  while @eat(",") { items.push(parse_item(edit self)) }
  items
}

// Returns what has been read since `start`, on one line and without comments.
pub fn Reader.text_since(self, start: Size) -> Text {
  lines = @scanner.text_since(start).lines()
  lines.flat_map(line => line.cut('#').0.words().list()).join(" ")
}

// SQL's comment marker would read as two minus signs, and could change a value unnoticed.
pub fn Reader.reject_sql_comments(self) {
  var offset = 0
  for line in @scanner.text.split('\n') {
    if line.cut('#').0.find_bytes("--") is some(at) {
      fail @error_at(offset + at, "a comment starts with '#', and not '--'")
    }

    offset += line.size + 1
  }
}
