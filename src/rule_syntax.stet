// Reads and writes rules as lines of text, such as: name *.jpg *.png and size > 1MB -> Pictures
import codec
import scan
import settings
import ./rules { Comparison, Condition, Offset, Rule }

pub data InvalidRule { line_number: Int, problem: Text }

data Problem { message: Text }

// A word in quotes is never a keyword. Its escapes can give it bytes that aren't UTF-8.
data Word { bytes: List<u8>, is_quoted: Bool }

const blank = ascii_set(" \t")
const keywords: List<Text> = ["name", "size", "bytes", "and", "at", "->"]

pub fn parse(text: Str) -> List<Rule> {
  var parsed = List<Rule>()
  for index, line in text.trim_prefix("\u{feff}").lines() {
    rule = parse_line(line) catch e {
      fail InvalidRule { line_number: index + 1, problem: e.message }
    }

    if rule is some(found) { parsed.push(found) }
  }

  parsed
}

// Returns none for a blank line or a comment.
fn parse_line(line: Str) -> Rule? {
  var words = split_words(line)
  if words.is_empty() { return none }

  var conditions: List<Condition> = [parse_condition(edit words)]
  while eat_keyword(edit words, "and") { conditions.push(parse_condition(edit words)) }

  if not eat_keyword(edit words, "->") { fail expected("`and` or `->`") }
  folder = eat_text(edit words) else fail expected("a folder's name after `->`")
  if not words.is_empty() {
    fail expected("one folder, in quotes if its name has spaces")
  }

  Rule { conditions, folder }
}

fn parse_condition(edit words: Deque<Word>) -> Condition {
  if eat_keyword(edit words, "name") { return parse_name(edit words) }
  if eat_keyword(edit words, "size") { return parse_size(edit words) }
  if eat_keyword(edit words, "bytes") { return parse_bytes(edit words) }
  fail expected("`name`, `size` or `bytes`")
}

fn parse_name(edit words: Deque<Word>) -> Condition {
  var patterns = List<Text>()
  while eat_text(edit words) is some(pattern) { patterns.push(pattern) }
  if patterns.is_empty() { fail expected("a pattern, such as *.pdf") }
  :name(patterns)
}

fn parse_size(edit words: Deque<Word>) -> Condition {
  for comparison in Comparison.all {
    if not eat_keyword(edit words, comparison.symbol) { continue }
    if eat_text(edit words) is some(text)
        and settings.SizeBase.decimal.parse_size(text) is some(limit) {
      return :size(comparison, limit)
    }

    fail expected("a size, such as 20MB")
  }

  fail expected("<, <=, > or >=, with a space on each side")
}

fn parse_bytes(edit words: Deque<Word>) -> Condition {
  bytes = eat_value(edit words) else fail expected("some bytes, such as %PDF")
  offset = if eat_keyword(edit words, "at") { eat_text(edit words)?.to_int() } else { some(0) }
  at = offset else fail expected("a number after `at`")
  if Offset.of(at) is some(start) and bytes.size <= rules.opening_size - start {
    return :bytes(bytes, start)
  }

  fail expected("bytes that are among a file's first {rules.opening_size}")
}

fn expected(what: Str) -> Problem { Problem { message: "expected {what}" } }

fn Word.is_keyword(self, keyword: Str) -> Bool { not @is_quoted and @bytes == keyword.bytes }

fn eat_keyword(edit words: Deque<Word>, keyword: Str) -> Bool {
  is_next = words.first() is some(word) and word.is_keyword(keyword)
  if is_next { _ = words.pop_front() }
  is_next
}

// Returns none at a keyword, or at the end of the line.
fn eat_value(edit words: Deque<Word>) -> List<u8>? {
  next = try words.first()
  if keywords.any(keyword => next.is_keyword(keyword)) { return none }
  words.pop_front()?.bytes
}

fn eat_text(edit words: Deque<Word>) -> Text? {
  bytes = try eat_value(edit words)
  bytes.into_text() else fail expected("text in UTF-8")
}

fn split_words(line: Str) -> Deque<Word> {
  var scanner = scan.new(line), words = Deque<Word>()
  loop {
    scanner.skip_while(blank)
    if scanner.is_at_end() or scanner.eat("#") { return words }
    if scanner.eat("\"") {
      words.push_back(Word { bytes: read_quoted(edit scanner), is_quoted: true })
    } else {
      words.push_back(Word { bytes: scanner.eat_until_one_of(blank).bytes, is_quoted: false })
    }
  }
}

fn read_quoted(edit scanner: scan.Scanner) -> List<u8> {
  var bytes = List<u8>()
  while not scanner.eat("\"") {
    character = scanner.next() else fail expected("a closing quote")
    if character == '\\' {
      bytes.push(read_escape(edit scanner))
    } else {
      bytes.extend("{character}")
    }
  }

  if bytes.is_empty() { fail expected("something between the quotes") }
  bytes
}

fn read_escape(edit scanner: scan.Scanner) -> u8 {
  if scanner.eat("\"") { return '"' }
  if scanner.eat("\\") { return '\\' }
  if scanner.eat("x") and scanner.next() is some(high) and scanner.next() is some(low) {
    if codec.from_hex("{high}{low}") is some([byte]) { return byte }
  }

  fail expected(`\", \\ or two hex digits, as in \x89`)
}

// Writes a line that `parse` reads as the same rule.
pub fn format(rule: Rule) -> Text {
  "{rule.conditions.map(format_condition).join(" and ")} -> {format_value(rule.folder)}"
}

fn format_condition(condition: Condition) -> Text {
  match condition {
    :name(patterns) => "name {patterns.map(pattern => format_value(pattern)).join(" ")}"
    :size(comparison, limit) => "size {comparison.symbol} {format_size(limit)}"
    :bytes(bytes, 0) => "bytes {format_value(bytes)}"
    :bytes(bytes, at) => "bytes {format_value(bytes)} at {at}"
  }
}

fn format_size(size: Int) -> Text {
  for (unit, bytes) in [("GB", 1_000_000_000), ("MB", 1_000_000), ("kB", 1000)] {
    if size > 0 and size % bytes == 0 { return "{size / bytes}{unit}" }
  }

  "{size}"
}

fn format_value(bytes: [u8]) -> Text {
  var escaped = ""
  if bytes.utf8() is some(text)
      and not text.chars.any(character => character.is_unsafe_to_print()) {
    if not keywords.has(text) and not bytes.any(byte => byte is ' ' | '"' | '#') { return text }
    escaped = text.replace(`\`, `\\`).replace(`"`, `\"`)
  } else {
    for byte in bytes {
      escaped.add(if byte.is_letter() { "{Char(byte)}" } else { "\\x{byte.hex(2)}" })
    }
  }

  "\"{escaped}\""
}
