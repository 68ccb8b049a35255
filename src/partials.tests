fn is_finished_beside(name: Str, other: Str) -> Bool {
  looks_finished(name, 1, awaited_names([name, other]))
}

test "a temporary name is never finished" {
  name = each("a.pdf.part", "Unconfirmed 41.crdownload", ".com.google.Chrome.x1", "a.txt~")
  expect not looks_finished(name, 1, Set())
}

test "an empty file is a placeholder, even with no companion" {
  expect not looks_finished("a.pdf", 0, Set())
}

test "a file waits for its companion, even if it isn't empty" {
  expect not is_finished_beside("a.iso", "a.iso{each(suffixes)}")
  expect not is_finished_beside("a.tar.gz", "a.Xk3_a9Qz.tar.gz.part")
  expect not is_finished_beside("README", "README.Xk3_a9Qz.part")
}

test "a file doesn't wait for another file's companion" {
  expect is_finished_beside("a.pdf", each("ba.pdf.part", "a.zip.part", "a.v2.pdf.part", ".part"))
  expect is_finished_beside("a.part.pdf", "a.pdf")
}

// The claims take the list of suffixes as given, so this spells it out.
test "each downloader's partial file waits, and so does its placeholder" {
  suffix = each(
    "part crdownload download opdownload partial filepart tmp aria2 ytdl !qB !ut".words().list()
  )
  expect not looks_finished("a.iso.{suffix}", 1, Set())
  expect not is_finished_beside("a.iso", "a.iso.{suffix}")
}
