import ./rules { Facts }

fn moved(name: Str, to: Str, size: Int = 1, opening: Str = "") -> Correction {
  Correction {
    file: Facts { name, size, opening: opening.bytes },
    from: "Documents",
    to,
    is_to_downloads: to == "Downloads",
    noticed: Moment.epoch(),
  }
}

fn all_moved(names: Str, to: Str) -> List<Correction> { names.words().map(name => moved(name, to)) }

const all_time = Period { since: none, now: Moment.epoch() }
const last_hour = Period { since: 1h, now: Moment.epoch() }

fn aged(recorded: [Correction]) -> List<Correction> {
  recorded.map(correction => Correction { ..correction, noticed: correction.noticed - 2h })
}

fn suggested(recorded: [Correction], current: Str = "", period: Period = all_time) -> Text {
  suggest(recorded, rule_syntax.parse(current), 3, period)
    .map(found => rule_syntax.format(found.rule))
    .join("; ")
}

test "it takes three alike, and gives the narrowest rule" {
  expect suggested(all_moved("Invoice-1.pdf invoice_2.pdf", "Taxes")) == ""
  expect suggested(all_moved("a.pdf b.jpg c.txt", "Taxes")) == ""
  expect suggested(all_moved("Invoice-1.pdf invoice_2.pdf invoice3.PDF", "Taxes"))
    == "name invoice*.pdf -> Taxes"
  expect suggested(all_moved("IMG_1.jpg IMG_2.heic IMG_3.mov", "Phone")) == "name img* -> Phone"
  expect suggested(all_moved("a-reçu.pdf b-reçu.pdf 1reçu.pdf", "Taxes"))
    == "name *reçu*.pdf -> Taxes"
  expect suggested(all_moved("a.epub b.epub c.epub", "My books")) == `name *.epub -> "My books"`
}

test "files with nothing else in common may share their opening bytes" {
  programs = ["jq", "rg", "fd"].map(name => moved(name, "Tools", opening: "\u{7f}ELF{name}"))
  expect suggested(programs) == `bytes "\x7fELF" -> Tools`
}

test "sizes can tell two kinds of one format apart" {
  films = [700, 900, 4000].map(size => moved("{size}.mp4", "Films", size * 1_000_000))
  clips = [1, 3, 12].map(size => moved("{size}.mp4", "Clips", size * 1_000_000))
  expect suggested(films + clips)
    == "name *.mp4 and size >= 500MB -> Films; name *.mp4 and size < 20MB -> Clips"
}

test "one correction that disagrees rules a suggestion out, even if the rules now get it right" {
  recorded = all_moved("a.pdf b.pdf c.pdf", "Taxes") + all_moved("d.pdf", "Books")
  expect suggested(recorded, each("", "name *.pdf -> Books")) == ""
}

test "files that were dragged back suggest a rule only while one would move them" {
  recorded = all_moved("a.iso b.iso c.iso", "Downloads")
  expect suggested(recorded, "name * -> Documents") == "name *.iso -> Downloads"
  expect suggested(recorded) == ""
}

test "an older correction that disagrees still rules a suggestion out" {
  older = aged(all_moved("scan-1.jpg", "Taxes"))
  expect suggested(
    older + all_moved("scan-2.jpg scan-3.jpg scan-4.jpg", "Papers"),
    period: last_hour,
  ) == ""
  expect suggested(
    older + all_moved("scan-2.pdf scan-3.pdf scan-4.pdf", "Papers"),
    period: last_hour,
  ) == "name scan*.pdf -> Papers"

  large = [700, 900, 4000].map(size => moved("{size}.jpg", "Posters", size * 1_000_000))
  expect suggested(older + large, period: last_hour) == "name *.jpg and size >= 500MB -> Posters"
}

test "older corrections neither make up the number nor decide the order" {
  bills = aged(all_moved("bill-1.pdf bill-2.pdf", "Taxes"))
    + all_moved("bill-3.pdf bill-4.pdf bill-5.pdf", "Taxes")
  expect suggested(bills, "name bill-3.pdf -> Taxes", last_hour) == ""

  recorded = bills + all_moved("scan-1.jpg scan-2.jpg scan-3.jpg scan-4.jpg", "Papers")
  expect suggested(recorded) == "name bill*.pdf -> Taxes; name scan*.jpg -> Papers"
  expect suggested(recorded, period: last_hour)
    == "name scan*.jpg -> Papers; name bill*.pdf -> Taxes"
}

// There are few choices, so that generated corrections are often alike.
type Stem = invoice | scan | my_scan | x
type Extension = pdf | jpg
data Drag { stem: Stem, extension: Extension, is_large: Bool, is_back: Bool, has_signature: Bool }

fn Drag.correction(self) -> Correction {
  moved(
    "{@stem.name}.{@extension.name}",
    if @is_back { "Downloads" } else { "Taxes" },
    if @is_large { 5_000_000 } else { 5000 },
    if @has_signature { "%PDF" } else { "" },
  )
}

test "pasting the output above the rules puts its examples right, and nothing wrong" (
  drags: List<Drag>,
) {
  recorded = drags.map(drag => drag.correction())
  current = "name *.pdf -> Taxes"
  before = rule_syntax.parse(current)
  found = suggest(recorded, before, 2, all_time)
  after =
    rule_syntax.parse("{found.map(suggestion => suggestion.describe()).join("\n")}\n{current}")
  for correction in recorded {
    is_example = found.any(suggestion => suggestion.examples.has(correction))
    expect rules.choose_folder(after, correction.file)
      == if is_example { some(correction.to) } else { rules.choose_folder(before, correction.file) }
  }
}

test "older corrections make no difference, unless one disagrees with a suggestion" (
  earlier: List<Drag>,
  lately: List<Drag>,
) {
  current = rule_syntax.parse("name *.pdf -> Taxes")
  recent = lately.map(drag => drag.correction())
  expected = suggest(recent, current, 2, all_time)
  var older = aged(earlier.map(drag => drag.correction()))
  older.retain(
    correction => expected.all(
      found => found.rule.folder == correction.to or not found.rule.matches(correction.file)
    )
  )
  expect suggest(older + recent, current, 2, last_hour) == expected
}
