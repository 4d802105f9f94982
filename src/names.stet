import unicode

// The name of a place, a township, a road, a junction or an order.
pub type Name = Text
  where is_name(it), "must be one line of 1 to 80 characters, with no space at either end"

fn is_name(text: Str) -> Bool {
  1 <= text.char_count() <= 80
    and unicode.trim(text) == text
    and not text.chars.any(char => char is '\n' | '\t' or char.is_unsafe_to_print())
}

expect is_name(each("Millbrook", "St. Rémi", "é".repeat(80)))
expect not is_name(each("", " ", "Elm ", "Elm\nOak", "Elm\rOak", "Elm\tOak", "a".repeat(81)))
