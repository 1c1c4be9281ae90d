// Puts names in the order that a person looks for them in.
import unicode

// Returns the names alphabetically, ignoring case and accents, with numbers compared by value.
pub fn sorted(names: [Str]) -> List<Text> {
  names.map(name => (sort_key(name), copy name)).sorted().map(((_, name)) => copy name)
}

fn sort_key(name: Str) -> List<Int> {
  var key = List<Int>()
  chars = unicode.nfd(unicode.name_key(name)).char_list().filter(char => not is_accent(char))
  for run in chars.chunks_by(char => char.is_digit()) {
    if not run[0].is_digit() {
      key.append(run.map(char => Int(char)))
      continue
    }

    // A number may be too long for an Int. It goes where a digit would, and then by its length.
    digits = run[(run.find_where(digit => digit != '0') else run.size)..]
    key.extend([Int('0'), digits.size])
    key.append(digits.map(digit => Int(digit)))
  }

  key
}

fn is_accent(char: Char) -> Bool { char is '\u{300}'..='\u{36f}' }
