// The short texts that people type.

pub type Name = Text where it.size <= 100 and is_one_line(it), "must be one line of 1 to 100 bytes"

pub fn is_one_line(text: Str) -> Bool {
  var has_content = false
  for char in text.chars {
    if char.is_unsafe_to_print() { return false }
    if not char.is_space() { has_content = true }
  }

  has_content
}

expect is_one_line("Rht-B1") and is_one_line("Triticum æstivum")
expect not is_one_line(each("", " ", "\u{a0}", "a\nb"))
