// Tests of the text that people send.
import unicode

pub fn is_one_line(text: Str, max_bytes: Int) -> Bool {
  is_prose(text, max_bytes) and not text.has('\n')
}

// Whether the text isn't blank or too long, and has no control characters but line breaks.
pub fn is_prose(text: Str, max_bytes: Int) -> Bool {
  text.size <= max_bytes
    and not unicode.trim(text).is_empty()
    and text.bytes.all(byte => byte == '\n' or not is_control(byte))
}

// Unlike a title, this may be blank, since it's only a part of one.
pub fn is_search(text: Str, max_bytes: Int) -> Bool {
  text.size <= max_bytes and not text.bytes.any(byte => is_control(byte))
}

fn is_control(byte: u8) -> Bool { byte < ' ' or byte == 127 }

expect is_one_line("Crème brûlée", 15) and not is_one_line("Crème brûlée", 14)
expect is_prose("Stir.\nWait.", 99) and not is_one_line("Stir.\nWait.", 99)
expect not is_prose("", 99) and not is_prose(" \n", 99) and not is_prose("a\0b", 99)
