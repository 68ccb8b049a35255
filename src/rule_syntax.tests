test "every kind of condition, with comments and quotes" {
  text = `
    # Large pictures
    name *.jpg "my photo*" and size >= 1.5MB -> Pictures  # and a comment

    bytes "\x89PNG" and bytes IHDR at 12 and size < 1KiB -> "Small icons"
    `
  expect parse(text) == [
    Rule {
      conditions: [:name(["*.jpg", "my photo*"]), :size(:at_least, 1_500_000)],
      folder: "Pictures",
    },
    Rule {
      conditions: [:bytes([0x89, 'P', 'N', 'G'], 0), :bytes("IHDR", 12), :size(:below, 1024)],
      folder: "Small icons",
    },
  ]
}

table Mistake     | line: Str                   | wanted: Str {
  no_condition    | "-> A"                      | "`name`, `size` or `bytes`"
  no_pattern      | "name -> A"                 | "a pattern, such as *.pdf"
  no_arrow        | "name *.pdf A"              | "`and` or `->`"
  no_and          | "name *.pdf size > 1 -> A"  | "`and` or `->`"
  no_folder       | "name a ->"                 | "a folder's name after `->`"
  two_folders     | "name a -> A B"             | "one folder, in quotes if its name has spaces"
  no_comparison   | "size >1 -> A"              | "<, <=, > or >=, with a space on each side"
  huge_size       | "size > 99999999999GB -> A" | "a size, such as 20MB"
  no_offset       | "bytes a at -> A"           | "a number after `at`"
  far_offset      | "bytes ab at 511 -> A"      | "bytes that are among a file's first 512"
  negative_offset | "bytes a at -1 -> A"        | "bytes that are among a file's first 512"
  open_quote      | `name "a -> A`              | "a closing quote"
  empty_quotes    | `bytes "" -> A`             | "something between the quotes"
  bad_escape      | `bytes "\x8" -> A`          | `\", \\ or two hex digits, as in \x89`
  binary_name     | `name "\xff" -> A`          | "text in UTF-8"
}

test "a mistake is reported with its line" {
  mistake = each(Mistake.all)
  _ = parse("name a -> A\n{mistake.line}") catch e {
    expect e == InvalidRule { line_number: 2, problem: "expected {mistake.wanted}" }
    return
  }

  expect false
}

test "a rule reads back as it was written" (
  pattern: Text,
  bytes: List<u8>,
  at: u8,
  comparison: Comparison,
  size: Size,
  folder: Text,
) {
  // The syntax has no empty words, and no bytes past the opening ones.
  if pattern.is_empty() or folder.is_empty() or not (1 <= bytes.size <= 256) { return }
  rule = Rule {
    conditions: [:name([pattern, "and"]), :bytes(bytes, Int(at)), :size(comparison, size)],
    folder,
  }

  expect parse(format(rule)) == [rule]
}

test "a damaged line is refused, or is a rule that reads back" (position: u8, character: Char) {
  line = `name *.a "b c" and size > 2MB and bytes "\x89P" at 4 -> D`
  at = Int(position) % line.size
  parsed = parse("{line[..at]}{character}{line[at + 1..]}") catch _ { return }
  expect parse(parsed.map(format).join("\n")) == parsed
}
