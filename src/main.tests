// These tests run the real main on a simulated machine.
import server/scenarios { CommandResult, run_command, write_file }

const usual_rules = "name *.jpg -> Pictures\nbytes %PDF -> Documents\n"

fn with_machine(scene: fn()) {
  scenarios.run(
    main,
    autostart: false,
    settings: ["HOME=/here"],
    files: [(".config/downsort/rules", usual_rules)],
    scene,
  )
}

fn failure(message: Str) -> CommandResult {
  CommandResult { exit_code: 1, stderr: "downsort: {message}\n" }
}

test "preview says what the rules choose" with scenarios {
  with_machine(() => {
    write_file("Downloads/paper", "%PDF-1.7")
    write_file("Downloads/a.txt", "text")
    expect run_command("preview Downloads/paper Downloads/a.txt")
      == CommandResult { stdout: "paper -> Documents\na.txt -> (no rule matches)\n" }
  })
}

test "rules that are wrong or missing are refused" with scenarios {
  with_machine(() => {
    write_file("wrong", "\nname *.pdf")
    expect run_command("preview a --rules wrong")
      == failure("\"wrong\", line 2: expected `and` or `->`")
    expect run_command("preview a --rules missing")
      == failure("\"missing\": no such file or folder")
  })
}
