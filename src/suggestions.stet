// Turns repeated corrections into suggested rules.
import ./corrections { Correction }
import ./guesses { Likeness }
import ./periods { Period }
import ./rule_syntax
import ./rules { Rule }

pub type MinExamples = Int where it >= 2, "has to be at least 2"

pub data Suggestion { rule: Rule, examples: List<Correction> }

// Each suggestion puts right at least `min_examples` corrections in the period that the current
// rules get wrong, and that no earlier suggestion has covered. An older one can only rule it out.
pub fn suggest(
  recorded: [Correction],
  current: [Rule],
  min_examples: MinExamples,
  period: Period,
) -> List<Suggestion> {
  // A suggested rule agrees with every recorded correction that it matches.
  claim every suggestion in result {
    every correction in recorded {
      if suggestion.rule.matches(correction.file) { correction.to == suggestion.rule.folder }
    }
  }

  // It's listed with just those corrections, apart from any that are too old.
  claim every suggestion in result {
    suggestion.examples == corrections.within(recorded, period)
      .filter(correction => suggestion.rule.matches(correction.file))
  }

  // No older correction is listed.
  claim every suggestion in result {
    every example in suggestion.examples { not period.is_after(example.noticed) }
  }

  // Enough of them are ones that the current rules would leave somewhere else.
  claim every suggestion in result {
    suggestion.examples.count(example => is_missorted(example, current)) >= min_examples
  }

  recent = corrections.within(recorded, period)
  var unexplained = recent.filter(correction => not is_explained(correction, current))
  var found = List<Suggestion>()
  for likeness in Likeness.all {
    invariant is_among_missorted(unexplained, recent, current)

    for rule in common_guesses(unexplained, likeness, min_examples) {
      invariant is_among_missorted(unexplained, recent, current)

      if unexplained.count(correction => rule.matches(correction.file)) < min_examples { continue }
      suggestion = bear_out(rule, recorded, recent) else continue
      proof counts_examples(recent, rule, current)
      prove suggestion.examples.count(example => is_missorted(example, current)) >= min_examples
      found.push(suggestion)
      drop_matches(edit unexplained, rule)
    }
  }

  found
}

spec fn is_missorted(correction: Correction, current: [Rule]) -> Bool {
  chosen = rules.choose_folder(current, correction.file)
  chosen != correction.to and not (chosen is none and correction.is_to_downloads)
}

// Whether no rule matches more of `part` than of the recent corrections that are missorted.
spec fn is_among_missorted(part: [Correction], recent: [Correction], current: [Rule]) -> Bool {
  every rule: Rule {
    part.count(correction => rule.matches(correction.file)) <= recent.count(
      correction => rule.matches(correction.file) and is_missorted(correction, current)
    )
  }
}

proof fn counts_examples(recent: [Correction], rule: Rule, current: [Rule]) {
  claim recent
      .filter(correction => rule.matches(correction.file))
      .count(example => is_missorted(example, current))
    == recent.count(
      correction => rule.matches(correction.file) and is_missorted(correction, current)
    )
}

fn is_explained(correction: Correction, current: [Rule]) -> Bool {
  match rules.choose_folder(current, correction.file) {
    some(folder) => folder == correction.to
    none => correction.is_to_downloads
  }
}

fn drop_matches(edit unexplained: List<Correction>, rule: Rule) {
  claim every other: Rule {
    unexplained.count(correction => other.matches(correction.file))
      <= (old unexplained).count(correction => other.matches(correction.file))
  }

  unexplained.retain(correction => not rule.matches(correction.file))
}

// Returns the guesses that enough corrections share, the commonest first.
fn common_guesses(unexplained: [Correction], likeness: Likeness, min_examples: Int) -> List<Rule> {
  var counts = Map<Rule, Int>()
  for correction in unexplained {
    for rule in guesses.rules_for(correction, likeness) { counts.increment(rule) }
  }

  counts.keys().filter(rule => counts[rule] >= min_examples).sorted_by(rule => -counts[rule])
}

// Returns none if the rule matches a file that the owner put somewhere else, however long ago.
fn bear_out(rule: Rule, recorded: [Correction], recent: [Correction]) -> Suggestion? {
  if recorded.any(correction => correction.to != rule.folder and rule.matches(correction.file)) {
    return none
  }

  Suggestion { rule, examples: recent.filter(correction => rule.matches(correction.file)) }
}

// The examples are comments, so that all of this can be pasted into the rules.
pub fn Suggestion.describe(self) -> Text {
  var text = rule_syntax.format(@rule)
  for example in @examples { text.add("\n  # {example.describe()}") }
  text
}
