// What a rule is, and which folder a list of rules chooses for a file.
import glob
import unicode

// How much of the start of a file counts as its opening bytes.
pub const opening_size = 512

pub type Offset = Int where 0 <= it < opening_size

// All that a rule can know about a file.
pub data Facts { name: Text, size: Int, opening: List<u8> }

pub table Comparison | symbol: Str {
  below              | "<"
  at_most            | "<="
  above              | ">"
  at_least           | ">="
}

pub type Condition =
  | name(patterns: List<Text>)  // any one of them may match
  | size(Comparison, Int)
  | bytes(List<u8>, at: Offset)

// Sends the files that meet all of the conditions to the folder.
pub data Rule { conditions: List<Condition>, folder: Text }

fn Comparison.holds(self, size: Int, limit: Int) -> Bool {
  match self {
    :below => size < limit
    :at_most => size <= limit
    :above => size > limit
    :at_least => size >= limit
  }
}

pub fn matches_name(pattern: Str, name: Str) -> Bool {
  glob.matches_wildcard(unicode.fold_simple(pattern), unicode.fold_simple(name))
}

fn Condition.is_met_by(self, file: Facts) -> Bool {
  match self {
    :name(patterns) => patterns.any(pattern => matches_name(pattern, file.name))
    :size(comparison, limit) => comparison.holds(file.size, limit)
    :bytes(expected, at) => at <= file.opening.size and file.opening[at..].starts_with(expected)
  }
}

pub fn Rule.matches(self, file: Facts) -> Bool {
  @conditions.all(condition => condition.is_met_by(file))
}

// The first rule that matches decides.
pub fn choose_folder(rules: [Rule], file: Facts) -> Text? {
  rule = try rules.first_where(rule => rule.matches(file))
  rule.folder
}
