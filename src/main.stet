// The command line.
import cli
import error
import file_details
import io
import printf
import settings
import system
import ./folders
import ./rule_syntax
import ./rules { Facts, Rule }

// Sorts finished downloads into folders, and learns from the files that you move by hand.
data Options {
  rules: cli.File?,  // the rules, by default ~/.config/downsort/rules
  command: Command,
}

type Command =
  | preview(files: Files)  // say which folder the rules choose for each file, and move nothing

type Files = List<cli.File> where it.size > 0

Options is cli.Cli { rules as "--rules FILE", command as "COMMAND" }

fn Options.rules_file(self) -> Path {
  @rules?.path()
    else settings.path("XDG_CONFIG_HOME/downsort/rules")
    else settings.path("HOME/.config/downsort/rules")
    else fail error.other("HOME isn't set, so pass --rules")
}

fn read_rules(file: Path) -> List<Rule> {
  rule_syntax.parse(io.read_text(file)) catch rule_syntax.InvalidRule(e) {
    fail error.other("{file.display()}, line {e.line_number}: {system.unquoted_line(e.problem)}")
  }
}

fn preview(rule_list: [Rule], files: [cli.File]) {
  for named in files {
    file = file_details.open_regular_file(named.path())
    name = named.path().name() else panic("a regular file's path ends in a name")
    facts = Facts {
      name: system.decode_file_name(name.bytes),
      size: file.size(),
      opening: folders.read_opening(file),
    }

    folder = rules.choose_folder(rule_list, facts) else "(no rule matches)"
    Console.print(printf.replace_control_chars("{facts.name} -> {folder}"))
  }
}

fn run(options: Options) {
  match options.command {
    :preview(files) => preview(read_rules(options.rules_file()), files)
  }
}

fn main() -> u8 {
  options = cli.read<Options>("downsort") catch e { return cli.report(e) }
  run(options) catch e { return io.report(1, "downsort: {e}") }
  0
}
