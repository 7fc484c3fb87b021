// The short texts that people type.
import unicode

pub type Name = Text where it.size <= 100 and is_one_line(it), "must be one line of 1 to 100 bytes"

pub fn is_one_line(text: Str) -> Bool {
  var has_content = false
  for char in text.chars {
    if char.is_unsafe_to_print() { return false }
    if not char.is_space() { has_content = true }
  }

  has_content
}

expect is_one_line("Rht-B1") and is_one_line("Triticum æstivum")
expect not is_one_line(each("", " ", "\u{a0}", "a\nb"))

// Returns the first character that would keep a name from meeting one that looks just like it. A
// Name may have one, since old data does.
pub fn invisible_in(name: Str) -> Char? {
  for char in name.chars {
    if unicode.is_default_ignorable(char) { return char }
  }

  none
}

expect invisible_in("\u{feff}R\u{200b}") == '\u{feff}'
expect invisible_in(each("Rht\u{2011}B1", "Triticum\u{a0}æstivum", "e\u{301}")) is none
