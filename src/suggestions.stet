// Turns repeated corrections into suggested rules.
import ./corrections { Correction }
import ./guesses { Likeness }
import ./rule_syntax
import ./rules { Rule }

pub type MinExamples = Int where it >= 2, "has to be at least 2"

pub data Suggestion { rule: Rule, examples: List<Correction> }

// Each suggestion puts right at least `min_examples` corrections that the current rules get wrong,
// and that no earlier suggestion has covered.
pub fn suggest(
  recorded: [Correction],
  current: [Rule],
  min_examples: MinExamples,
) -> List<Suggestion> {
  // A suggested rule agrees with every recorded correction that it matches.
  claim every suggestion in result {
    every correction in recorded {
      if suggestion.rule.matches(correction.file) { correction.to == suggestion.rule.folder }
    }
  }

  // It's listed with just those corrections.
  claim every suggestion in result {
    suggestion.examples == recorded.filter(correction => suggestion.rule.matches(correction.file))
  }

  var unexplained = recorded.filter(correction => not is_explained(correction, current))
  var found = List<Suggestion>()
  for likeness in Likeness.all {
    for rule in common_guesses(unexplained, likeness, min_examples) {
      if unexplained.count(correction => rule.matches(correction.file)) < min_examples { continue }
      suggestion = bear_out(rule, recorded) else continue
      found.push(suggestion)
      unexplained.retain(correction => not rule.matches(correction.file))
    }
  }

  found
}

fn is_explained(correction: Correction, current: [Rule]) -> Bool {
  match rules.choose_folder(current, correction.file) {
    some(folder) => folder == correction.to
    none => correction.is_to_downloads
  }
}

// Returns the guesses that enough corrections share, the commonest first.
fn common_guesses(unexplained: [Correction], likeness: Likeness, min_examples: Int) -> List<Rule> {
  var counts = Map<Rule, Int>()
  for correction in unexplained {
    for rule in guesses.rules_for(correction, likeness) { counts.increment(rule) }
  }

  counts.keys().filter(rule => counts[rule] >= min_examples).sorted_by(rule => -counts[rule])
}

// Returns none if the rule matches a file that the owner put somewhere else.
fn bear_out(rule: Rule, recorded: [Correction]) -> Suggestion? {
  if recorded.any(correction => correction.to != rule.folder and rule.matches(correction.file)) {
    return none
  }

  Suggestion { rule, examples: recorded.filter(correction => rule.matches(correction.file)) }
}

// The examples are comments, so that all of this can be pasted into the rules.
pub fn Suggestion.describe(self) -> Text {
  var text = rule_syntax.format(@rule)
  for example in @examples { text.add("\n  # {example.describe()}") }
  text
}
