// What `preview` says of each file.
import server/scenarios { CommandResult, read_file, run_command, wait, write_file }
import /src/partials
import ./helpers/commands { failure, printing, start_watching }
import ./helpers/faults { FaultList, Faults, spoil, with_faulty_disk }
import ./helpers/machine { chmod, download, rules_path, with_machine }

with Faults = FaultList {}

test "preview says what the rules choose" with scenarios {
  with_machine(() => {
    write_file("Downloads/paper", "%PDF-1.7")
    write_file("Downloads/a.txt", "text")
    expect run_command("preview Downloads/paper Downloads/a.txt")
      == CommandResult { stdout: "paper -> Documents\na.txt -> (no rule matches)\n" }
  })
}

test "the rules may have a byte order mark, CR LF and an escaped wildcard" with scenarios {
  with_machine(() => {
    write_file(rules_path, "\u{feff}name a\\*.pdf -> Taxes\r\nname *.pdf -> Documents\r\n")
    for name in ["a*.pdf", "ab.pdf"] { download(name, "7 bytes") }
    expect run_command("preview Downloads/a*.pdf Downloads/ab.pdf")
      == printing(["a*.pdf -> Taxes", "ab.pdf -> Documents"])
  })
}

test "preview goes on past what would never be sorted" with scenarios {
  with_machine(() => {
    write_file("a.part", "%PDF")
    expect run_command("preview Taxes a.part")
      == CommandResult { stdout: "Taxes -> (not a regular file)\na.part -> (unfinished)\n" }
  })
}

test "preview sees companions, and goes on past a missing file" with scenarios {
  with_machine(() => {
    write_file(rules_path, "name *.pdf *.iso -> Documents")
    for name in ["a.iso", "a.iso.aria2", "r.pdf", "r.Xk3_a9Qz.pdf.part", "z.pdf"] {
      download(name, name)
    }

    write_file("Other/a.iso", "other")
    expect run_command(
      "preview Downloads/a.iso Downloads/r.pdf Downloads/gone.pdf Downloads/z.pdf Other/a.iso"
    )
      == CommandResult {
        ..failure(`"Downloads/gone.pdf": no such file or folder`),
        stdout: """
          a.iso -> (unfinished)
          r.pdf -> (unfinished)
          z.pdf -> Documents
          a.iso -> Documents

          """,
      }
  })
}

test "preview promises just the moves that watch then makes" with scenarios {
  others: List<Text> = ["a.Xk3_a9Qz.jpg.part", "a.v2.jpg.part", "b.jpg.part", "a.jpg.part/inside"]
  neighbor = each(others + partials.suffixes.map(suffix => "a.jpg{suffix}"))
  with_machine(() => {
    download("a.jpg", "picture")
    write_file("{each("Downloads", "Taxes")}/{neighbor}", "half")
    promised = run_command("preview {each("Downloads", "/here/Taxes/../Downloads")}/a.jpg")

    _ = start_watching()
    wait(10s)
    outcome = if read_file("Pictures/a.jpg") is none { "(unfinished)" } else { "Pictures" }
    expect promised == CommandResult { stdout: "a.jpg -> {outcome}\n" }
  })
}

test "whichever files can't be read, preview answers for each in order" with scenarios {
  set_time_limit(120s)
  with_faulty_disk(:without_birth_times, () => {
    var expected = CommandResult {}
    for name in ["a", "b", "c"] {
      write_file(name, "%PDF")
      problem: Text = match each(0..=4) {
        0 => {
          scenarios.remove_file(name)
          "no such file or folder"
        }
        1 => {
          chmod("./{name}", 0)
          "access is denied"
        }
        2 => {
          spoil("./{name}", :lease)
          "it's busy"
        }
        3 => {
          spoil("./{name}", :read_error(0))
          "the system reported an error"
        }
        else => {
          expected.stdout += "{name} -> Documents\n"
          continue
        }
      }

      expected.exit_code = 1
      expected.stderr += failure("\"{name}\": {problem}").stderr
    }

    expect run_command("preview a b c") == expected
  })
}
