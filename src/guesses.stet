// Guesses at why the owner moved a file. A guess needn't be right, since src/suggestions.stet only
// keeps those that all the corrections bear out.
import unicode
import ./corrections { Correction }
import ./rules { Condition, Facts, Rule }

// What files can have in common, with the narrowest first. So three invoices suggest a rule for
// invoices, and not one for every PDF.
pub type Likeness = first_word | any_word | extension | opening_bytes | extension_and_size

// Shorter words, such as "of" and "the", say little about a file unless its name starts with one.
const min_first_word_size = 3
const min_word_size = 4

// Most formats can be told apart by this many bytes.
const signature_size = 4

pub fn rules_for(correction: Correction, likeness: Likeness) -> List<Rule> {
  conditions_for(correction.file, likeness)
    .map(conditions => Rule { conditions, folder: correction.to })
}

fn conditions_for(file: Facts, likeness: Likeness) -> List<List<Condition>> {
  name = unicode.fold_simple(file.name)
  (stem, extension) = split_extension(name)
  match likeness {
    :first_word => {
      word = words_of(stem).first() else return []
      if word.size < min_first_word_size or not stem.starts_with(word) { return [] }
      [[named("{word}*{extension}")], [named("{word}*")]]
    }
    :any_word => {
      long_words = words_of(stem).filter(word => word.size >= min_word_size)
      long_words.map(word => [named("*{word}*{extension}")])
    }
    :extension | :extension_and_size if extension.is_empty() => []
    :extension => [[named("*{extension}")]]
    :opening_bytes => {
      signature = file.opening.slice(0, signature_size) else return []
      [[:bytes(signature, 0)]]
    }
    :extension_and_size => size_limits(file.size).map(limit => [named("*{extension}"), limit])
  }
}

fn named(pattern: Str) -> Condition { :name([pattern]) }

// The extension includes its dot. Like a word, it has nothing that's special in a pattern.
fn split_extension(name: Str) -> (Str, Str) {
  (stem, some(ending)) = name.cut_last('.') else return (name, "")
  is_extension =
    not ending.is_empty() and ending.bytes.all(byte => byte.is_letter() or byte.is_digit())
  if is_extension { (stem, name[stem.size..]) } else { (name, "") }
}

fn words_of(stem: Str) -> List<Text> {
  var letters = ""
  for character in stem.chars {
    letters.push_char(if unicode.is_letter(character) { character } else { ' ' })
  }

  letters.words().map(word => copy word)
}

// Round limits on each side of the size, the tightest first.
fn size_limits(size: Int) -> List<Condition> {
  round_sizes.reversed()
      .filter(limit => limit <= size)
      .map(limit => Condition.size(:at_least, limit))
    + round_sizes.filter(limit => limit > size).map(limit => Condition.size(:below, limit))
}

// 1kB, 2kB, 5kB, 10kB and so on, up to 50GB.
const round_sizes: List<Int> =
  [3, 4, 5, 6, 7, 8, 9, 10].flat_map(zeros => [1, 2, 5].map(digit => digit * 10.pow(zeros)))
