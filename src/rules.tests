fn meets(condition: Condition, name: Str = "a", size: Int = 1, opening: Str = "") -> Bool {
  condition.is_met_by(Facts { name, size, opening: opening.bytes })
}

test "a pattern has to match the whole name, in any case" {
  expect meets(:name(["*.jpg", "*.pdf"]), name: "Report.PDF")
  expect meets(:name(["ÉTÉ-??.*"]), name: "été-26.png")
  expect not meets(:name(["*.pdf"]), name: "report.pdf.exe")
}

test "each comparison, just below, at and just above its limit" {
  answers = Comparison.all.map(comparison => {
    [9, 10, 11].filter(size => meets(:size(comparison, 10), size: size))
  })

  expect answers == [[9], [9, 10], [11], [10, 11]]
}

test "bytes have to be at their offset, and all there" {
  expect meets(:bytes("%PDF", 0), opening: "%PDF-1.7")
  expect meets(:bytes("ftyp", 4), opening: "....ftyp")
  expect not meets(:bytes("ftyp", 4), opening: each("ftyp", "....fty", ""))
}

test "the first rule whose conditions are all met decides" {
  rules = [
    Rule { conditions: [:name(["*.pdf"]), :size(:above, 100)], folder: "Books" },
    Rule { conditions: [:name(["*.pdf"])], folder: "Documents" },
  ]
  expect choose_folder(rules, Facts { name: "a.pdf", size: 101, opening: [] }) == "Books"
  expect choose_folder(rules, Facts { name: "a.pdf", size: 100, opening: [] }) == "Documents"
  expect choose_folder(rules, Facts { name: "a.txt", size: 101, opening: [] }) is none
}
