// The names that a file is offered if its own is taken.

const max_name_bytes = 255  // Linux's limit

// Gives a.tar.gz, a (2).tar.gz and so on, shortening the stem if the number needs the room.
pub fn numbered_name(name: Str, number: Int) -> Text {
  if number == 1 { return name }
  (stem, extension) = split_extension(name)
  ending = " ({number}){extension}"
  if ending.size < max_name_bytes {
    return stem.first_bytes(max_name_bytes - ending.size) + ending
  }

  // The part after the last dot is too long to be a real extension.
  numbered_name(name.replace(".", " "), number)
}

fn split_extension(name: Str) -> (Str, Str) {
  (before, some(_)) = name.cut_last('.') else return (name, "")
  stem = before.trim_suffix(".tar")
  (stem, name[stem.size..])
}

test "a number goes before the extension, and the name still fits" {
  expect numbered_name("a.b.tar.gz", 2) == "a.b (2).tar.gz"
  expect numbered_name("a.tar", 2) == "a (2).tar"
  expect numbered_name("README", 10) == "README (10)"
  expect numbered_name("{"é".repeat(125)}.pdf", 2) == "{"é".repeat(123)} (2).pdf"
  expect numbered_name("a.{"x".repeat(253)}", 2) == "a {"x".repeat(249)} (2)"
}
