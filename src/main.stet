// The command line.
import cli
import error
import io
import printf
import settings
import sockets
import system
import tasks
import ./companions { Companions }
import ./corrections
import ./folders { Folder }
import ./history { Selection }
import ./journal
import ./ledger
import ./ledger_file
import ./moves
import ./partials
import ./periods { Period }
import ./reading
import ./rule_syntax
import ./rules { Facts, Rule }
import ./sorter { Setup }
import ./suggestions { MinExamples }
import ./watcher

// Apart from the state folder, nothing on the disk is changed except by src/moves.stet and its
// parts.
claim never uses files except [
  files.read,
  io.sync,
  io.File.sync,
  io.lock,
  io.make_private_folders,
  journal.Journal.write,
  ledger_file.save,
  moves.move,
  moves.clean_up,
]

// So the claims on a pass and an undo cover every move.
claim never uses moves.move except [sorter.Sorter.pass, sorter.undo]

// So the claim on `Sorter.look` covers every look that `watch` takes.
claim never uses ledger.Ledger.observe except [sorter.Sorter.look, sorter.undo]

// Sorts finished downloads into folders, and learns from the files that you move by hand.
data Options {
  rules: cli.File?,  // the rules, by default ~/.config/downsort/rules
  state: cli.File?,  // where to keep the ledger, by default ~/.local/state/downsort
  command: Command,
}

type Command =
  | watch(downloads: cli.File, folders: Files, WatchOptions)  // sort downloads into the folders
  | preview(files: Files)  // say where the rules send each file
  | history(Selection)  // say where each download went
  | undo(downloads: cli.File, folders: Files, UndoSelection)  // put sorted downloads back
  | corrections(CorrectionsOptions)  // list the files that you've moved by hand (takes --since)
  | suggest(SuggestOptions)  // list the rules that your moves suggest (takes --since)

data WatchOptions {
  settle: Duration = 5s,  // how long a download has to stay unchanged
}

data CorrectionsOptions {
  since: Duration?,  // only the corrections noticed within this time, such as 2h or 30d
}

data SuggestOptions {
  examples: MinExamples = 3,  // how many corrections a rule needs
  since: Duration?,  // count and list only the corrections noticed within this time, such as 30d
}

type UndoSelection = Selection
  where it.since is not none or it.name is not none, "needs --since or --name"

type Files = List<cli.File> where it.size > 0

Options is cli.Cli {
  rules as "--rules FILE", state as "--state FOLDER", command as "COMMAND"
}

WatchOptions is cli.Cli { settle as "--settle TIME" }
CorrectionsOptions is cli.Cli { since as "--since TIME" }
SuggestOptions is cli.Cli { since as "--since TIME" }

fn Options.rules_file(self) -> Path {
  @rules?.path()
    else settings.path("XDG_CONFIG_HOME/downsort/rules")
    else settings.path("HOME/.config/downsort/rules")
    else fail error.other("HOME isn't set, so pass --rules")
}

fn Options.state_folder(self) -> Path {
  @state?.path()
    else settings.path("XDG_STATE_HOME/downsort")
    else settings.path("HOME/.local/state/downsort")
    else fail error.other("HOME isn't set, so pass --state")
}

fn read_rules(file: Path) -> List<Rule> {
  rule_syntax.parse(io.read_text(file)) catch rule_syntax.InvalidRule(e) {
    fail error.other("{file.display()}, line {e.line_number}: {system.unquoted_line(e.problem)}")
  }
}

fn add_folder(edit watched: Map<Text, Folder>, folder: Folder) {
  for name, other in watched {
    if io.is_same_file(other.path, folder.path) {
      fail error.other("{other.path.display()} and {folder.path.display()} are the same folder")
    }

    if name == folder.name { fail error.other("two of the folders are named {name}") }
  }

  watched[folder.name] = folder
}

fn gather_folders(downloads: Folder, others: [cli.File]) -> Map<Text, Folder> {
  var watched = Map.of_pairs([(downloads.name, downloads)])
  for other in others { add_folder(edit watched, Folder.at(other.path())) }
  watched
}

fn prepare_state(options: Options, watched: Map<Text, Folder>) -> Path {
  state = options.state_folder()
  io.make_private_folders(state)
  if watched.any((_, folder) => io.is_same_file(folder.path, state)) {
    fail error.other("the state folder can't be one that's watched")
  }

  state
}

fn watch(options: Options, downloads: Folder, others: [cli.File], settle: Duration) {
  watched = gather_folders(downloads, others)
  rule_list = read_rules(options.rules_file())
  if rule_list.first_where(rule => not watched.has(rule.folder)) is some(rule) {
    fail error.other("a rule sends files to {rule.folder}, which isn't one of the folders given")
  }

  state = prepare_state(options, watched)
  setup = Setup { downloads, watched, rules: rule_list, settle, state }
  (_, received) = sockets.until_signal([:int, :term, :hup], 10s, () => watcher.run(setup))
  if received is some(signal) { Signals.exit_with_signal(signal) }
}

// Returns false if any of the files couldn't be moved.
fn undo(options: Options, downloads: Folder, others: [cli.File], selection: Selection) -> Bool {
  watched = gather_folders(downloads, others)
  state = prepare_state(options, watched)
  sorter.undo(Setup { downloads, watched, rules: [], settle: 0s, state }, selection)
}

// Returns false if any of the files is missing or can't be read.
fn preview(rule_list: [Rule], files: [cli.File]) -> Bool {
  var by_folder = Map<Text, Companions>(), is_complete = true
  for file in files {
    folder: Path = "{file.setting().parent_folder()}"
    edit nearby = by_folder.get_or_insert(folder.encoded(), Companions.new(folder))
    line = describe_choice(rule_list, file.path(), edit nearby) catch e {
      Log.line("downsort: {e}")
      is_complete = false
      continue
    }

    Console.print(printf.replace_control_chars(line))
  }

  is_complete
}

fn describe_choice(rule_list: [Rule], path: Path, edit nearby: Companions) -> Text {
  name = path.name().map(last => system.decode_file_name(last.bytes)) else path.display()
  stat = io.stat_no_follow(path) else fail io.error(path, :missing)
  if stat.kind is not :file { return "{name} -> (not a regular file)" }
  if not partials.looks_finished(name, stat.size, Set()) or nearby.is_awaited(name) {
    return "{name} -> (unfinished)"
  }

  // There's no later try, so this leaves time for a lease to be given up, or a disk to wake.
  file = tasks.limit_waits(1s, () => io.open(path))
  opening = reading.opening(file, forever) catch reading.Unreadable(e) { fail e.cause }
  facts = Facts { name, size: stat.size, opening }
  "{name} -> {rules.choose_folder(rule_list, facts) else "(no rule matches)"}"
}

fn list_history(state: Path, selection: Selection) {
  now = Clock.now()
  made = ledger_file.load(state).moves().values().filter(move => selection.has(move, now))
  if made.is_empty() { Console.print("No moves.") }
  for move in made { Console.print(move.describe()) }
}

fn list_corrections(state: Path, since: Duration?) {
  period = Period { since, now: Clock.now() }
  recent = corrections.within(ledger_file.load(state).corrections(), period)
  if recent.is_empty() {
    Console.print(
      if since is none { "No corrections yet." } else { "No corrections in that time." }
    )
  }

  for correction in recent { Console.print(correction.describe()) }
}

fn list_suggestions(options: Options, how: SuggestOptions) {
  period = Period { since: how.since, now: Clock.now() }
  recorded = ledger_file.load(options.state_folder()).corrections()
  found = suggestions.suggest(recorded, read_rules(options.rules_file()), how.examples, period)
  Console.print(
    if found.is_empty() {
      "# Nothing to suggest."
    } else {
      "# To adopt a rule, put it at the top of your rules."
    }
  )
  for suggestion in found { Console.print("\n{suggestion.describe()}") }
}

fn run(options: Options) -> u8 {
  match options.command {
    :watch(downloads, others, how) =>
      watch(options, Folder.at(downloads.path()), others, how.settle)
    :preview(files) => if not preview(read_rules(options.rules_file()), files) { return 1 }
    :history(selection) => list_history(options.state_folder(), selection)
    :undo(downloads, others, selection) => if not undo(
      options,
      Folder.at(downloads.path()),
      others,
      selection,
    ) {
      return 1
    }
    :corrections(how) => list_corrections(options.state_folder(), how.since)
    :suggest(how) => list_suggestions(options, how)
  }

  0
}

fn main() -> u8 {
  options = cli.read<Options>("downsort") catch e { return cli.report(e) }
  run(options) catch e { io.report(1, "downsort: {e}") }
}
