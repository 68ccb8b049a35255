// How corrections become suggestions, and how `--since` keeps both commands to recent habits.
import server/scenarios { CommandResult, read_file, run_command, wait, write_file }
import ./helpers/commands {
  correct, nothing_to_suggest, printing, start_watching, stop, watch_by_extension,
}
import ./helpers/machine {
  day, download, drag, extension_rules, rules_path, usual_rules, with_machine,
}

test "three corrections become a suggestion, which works when it's adopted" with scenarios {
  with_machine(() => {
    process = start_watching()
    for number in 1..=3 {
      expect run_command("suggest").stdout == "# Nothing to suggest.\n"
      name = "invoice-{number}.pdf"
      download(name, "%PDF")
      wait(10s)
      drag("Documents/{name}", "Taxes/{name}")
      wait(1s)
    }

    suggested = run_command("suggest").stdout
    expect suggested == """
      # To adopt a rule, put it at the top of your rules.

      name invoice*.pdf -> Taxes
        # 2027-03-01  Documents -> Taxes  invoice-1.pdf (4 bytes)
        # 2027-03-01  Documents -> Taxes  invoice-2.pdf (4 bytes)
        # 2027-03-01  Documents -> Taxes  invoice-3.pdf (4 bytes)

      """
    expect run_command("suggest --examples 4").stdout == "# Nothing to suggest.\n"
    expect run_command("suggest --examples 1").exit_code == 2

    stop(process)
    wait(1s)
    write_file(rules_path, suggested + usual_rules)
    _ = start_watching()
    download("invoice-4.pdf", "%PDF 4")
    wait(10s)
    expect read_file("Taxes/invoice-4.pdf") == "%PDF 4"
    expect run_command("suggest").stdout == "# Nothing to suggest.\n"
  })
}

// The machine starts on 2027-03-01, so this ends on 2027-04-30.
fn change_habits() {
  process = watch_by_extension()
  correct("invoice-1.pdf invoice-2.pdf invoice-3.pdf", to: "Taxes")
  wait(60 * day)
  correct("scan-1.jpg scan-2.jpg scan-3.jpg", to: "Documents")
  if each(false, true) { stop(process) }
}

const old_invoices: List<Text> =
  [1, 2, 3].map(number => "2027-03-01  Documents -> Taxes  invoice-{number}.pdf (7 bytes)")

const recent_scans: List<Text> =
  [1, 2, 3].map(number => "2027-04-30  Pictures -> Documents  scan-{number}.jpg (7 bytes)")

const invoice_rule = "name invoice*.pdf -> Taxes"

const scan_rule = "name scan*.jpg -> Documents"

// Each rule comes with its examples.
fn suggesting(found: [(Str, [Text])]) -> CommandResult {
  var stdout = "# To adopt a rule, put it at the top of your rules.\n"
  for (rule, examples) in found {
    stdout.add("\n{rule}\n")
    for example in examples { stdout.add("  # {example}\n") }
  }

  CommandResult { stdout }
}

test "corrections --since lists only the recent ones, and forgets none" with scenarios {
  with_machine(() => {
    change_habits()
    expect run_command("corrections --since 30d") == printing(recent_scans)
    expect run_command("corrections") == printing(old_invoices + recent_scans)
  })
}

test "suggest --since goes by recent habits, and forgets no others" with scenarios {
  with_machine(() => {
    change_habits()
    expect run_command("suggest --since 30d") == suggesting([(scan_rule, recent_scans)])
    expect run_command("corrections") == printing(old_invoices + recent_scans)
    for command in ["suggest", "suggest --since 90d"] {
      expect run_command(command)
        == suggesting([(invoice_rule, old_invoices), (scan_rule, recent_scans)])
    }

    write_file(rules_path, "{scan_rule}\n{extension_rules}")
    expect run_command("suggest --since 30d") == nothing_to_suggest
  })
}

test "suggest --since neither counts nor lists older examples" with scenarios {
  with_machine(() => {
    _ = watch_by_extension()
    correct("invoice-1.pdf invoice-2.pdf", to: "Taxes")
    wait(60 * day)
    correct("invoice-3.pdf invoice-4.pdf", to: "Taxes")
    recent = [3, 4].map(number => "2027-04-30  Documents -> Taxes  invoice-{number}.pdf (7 bytes)")
    expect run_command("suggest") == suggesting([(invoice_rule, old_invoices[..2] + recent)])
    expect run_command("suggest --since 30d") == nothing_to_suggest
    expect run_command("suggest --since 30d --examples 2") == suggesting([(invoice_rule, recent)])
  })
}

test "an old correction rules out a suggestion under --since, until its file is moved again"
    with scenarios {
  with_machine(() => {
    _ = watch_by_extension()
    correct("invoice-1.pdf", to: "Pictures")
    wait(60 * day)
    correct("invoice-2.pdf invoice-3.pdf", to: "Taxes")
    expect run_command("suggest --since 1d --examples 2") == nothing_to_suggest

    drag("Pictures/invoice-1.pdf", "Taxes/invoice-1.pdf")
    wait(2s)
    examples: List<Text> = [
      "2027-04-30  Documents -> Taxes  invoice-2.pdf (7 bytes)",
      "2027-04-30  Documents -> Taxes  invoice-3.pdf (7 bytes)",
      "2027-04-30  Pictures -> Taxes  invoice-1.pdf (7 bytes)",
    ]
    expect run_command("suggest --since 1d") == suggesting([(invoice_rule, examples)])
  })
}

test "an old correction rules out a suggestion under --since, though its file is deleted"
    with scenarios {
  with_machine(() => {
    _ = watch_by_extension()
    correct("invoice-1.pdf", to: "Pictures")
    scenarios.remove_file("Pictures/invoice-1.pdf")
    wait(60 * day)
    correct("invoice-2.pdf invoice-3.pdf", to: "Taxes")
    expect run_command("suggest --since 1d --examples 2") == nothing_to_suggest
  })
}
