import ./rules { Facts }

fn moved(name: Str, to: Str, size: Int = 1, opening: Str = "") -> Correction {
  Correction {
    file: Facts { name, size, opening: opening.bytes },
    from: "Documents",
    to,
    is_to_downloads: to == "Downloads",
    noticed: Moment.epoch(),
  }
}

fn all_moved(names: Str, to: Str) -> List<Correction> { names.words().map(name => moved(name, to)) }

fn suggested(recorded: [Correction], current: Str = "") -> Text {
  suggest(recorded, rule_syntax.parse(current), 3)
    .map(found => rule_syntax.format(found.rule))
    .join("; ")
}

test "it takes three alike, and gives the narrowest rule" {
  expect suggested(all_moved("Invoice-1.pdf invoice_2.pdf", "Taxes")) == ""
  expect suggested(all_moved("a.pdf b.jpg c.txt", "Taxes")) == ""
  expect suggested(all_moved("Invoice-1.pdf invoice_2.pdf invoice3.PDF", "Taxes"))
    == "name invoice*.pdf -> Taxes"
  expect suggested(all_moved("IMG_1.jpg IMG_2.heic IMG_3.mov", "Phone")) == "name img* -> Phone"
  expect suggested(all_moved("a-reçu.pdf b-reçu.pdf 1reçu.pdf", "Taxes"))
    == "name *reçu*.pdf -> Taxes"
  expect suggested(all_moved("a.epub b.epub c.epub", "My books")) == `name *.epub -> "My books"`
}

test "files with nothing else in common may share their opening bytes" {
  programs = ["jq", "rg", "fd"].map(name => moved(name, "Tools", opening: "\u{7f}ELF{name}"))
  expect suggested(programs) == `bytes "\x7fELF" -> Tools`
}

test "sizes can tell two kinds of one format apart" {
  films = [700, 900, 4000].map(size => moved("{size}.mp4", "Films", size * 1_000_000))
  clips = [1, 3, 12].map(size => moved("{size}.mp4", "Clips", size * 1_000_000))
  expect suggested(films + clips)
    == "name *.mp4 and size >= 500MB -> Films; name *.mp4 and size < 20MB -> Clips"
}

test "one correction that disagrees rules a suggestion out, even if the rules now get it right" {
  recorded = all_moved("a.pdf b.pdf c.pdf", "Taxes") + all_moved("d.pdf", "Books")
  expect suggested(recorded, each("", "name *.pdf -> Books")) == ""
}

test "files that were dragged back suggest a rule only while one would move them" {
  recorded = all_moved("a.iso b.iso c.iso", "Downloads")
  expect suggested(recorded, "name * -> Documents") == "name *.iso -> Downloads"
  expect suggested(recorded) == ""
}

// There are few choices, so that generated corrections are often alike.
type Stem = invoice | scan | my_scan | x
type Extension = pdf | jpg
data Drag { stem: Stem, extension: Extension, is_large: Bool, is_back: Bool, has_signature: Bool }

test "pasting the output above the rules puts its examples right, and nothing wrong" (
  drags: List<Drag>,
) {
  recorded = drags.map(
    drag => moved(
      "{drag.stem.name}.{drag.extension.name}",
      if drag.is_back { "Downloads" } else { "Taxes" },
      if drag.is_large { 5_000_000 } else { 5000 },
      if drag.has_signature { "%PDF" } else { "" },
    )
  )

  current = "name *.pdf -> Taxes"
  before = rule_syntax.parse(current)
  found = suggest(recorded, before, 2)
  after =
    rule_syntax.parse("{found.map(suggestion => suggestion.describe()).join("\n")}\n{current}")
  for correction in recorded {
    is_example = found.any(suggestion => suggestion.examples.has(correction))
    expect rules.choose_folder(after, correction.file)
      == if is_example { some(correction.to) } else { rules.choose_folder(before, correction.file) }
  }
}
