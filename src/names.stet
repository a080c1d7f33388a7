// Tells which spellings of a name are one person.
import unicode

const dot_above = '\u{307}'

// Who a name stands for. Case, the spacing of its words and characters that can't be seen make no
// difference, since a shift lead couldn't tell such names apart.
pub fn person_named(name: Str) -> Text {
  var visible = ""
  for char in name.chars {
    is_invisible = unicode.is_default_ignorable(char) or unicode.category(char) is :control
    if char.is_space() or not is_invisible { visible.push_char(char) }
  }

  without_marks_of_case(unicode.name_key(unicode.words(visible).join(" ")))
}

// Removes what a change of case can add or lose: the dot on an i, since Turkish pairs i with İ and
// ı with I, and the accents on Greek letters. `key` is in lower case.
fn without_marks_of_case(key: Str) -> Text {
  var plain = "", base: Char = ' '
  for char in unicode.nfd(key).replace("ı", "i").chars {
    if unicode.category(char) is not :nonspacing_mark {
      base = char
    } else if (base == 'i' and char == dot_above) or unicode.script(base) is :greek {
      continue
    }

    plain.push_char(char)
  }

  plain
}
