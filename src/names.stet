// What junctions, movements, plans and stages may be called. A name is one word of a command, and
// is printed on other engineers' terminals, so it has no spaces or control characters.

pub const max_size = 32

pub type Name = Text where is_name(it)

fn is_name(text: Str) -> Bool {
  1 <= text.char_count() <= max_size and text.char_list().all(is_name_character)
}

fn is_name_character(c: Char) -> Bool {
  c is 'a'..='z' | 'A'..='Z' | '0'..='9' | '-' | '_' | 'ä' | 'ö' | 'ü' | 'Ä' | 'Ö' | 'Ü' | 'ß'
}

expect is_name("Gürtel-Süd_2") and is_name("ß".repeat(32))
expect not is_name(each("", "a b", "K1=5", "\u{1b}c", "x".repeat(33)))
