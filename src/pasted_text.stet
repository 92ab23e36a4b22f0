// Text that's pasted in may have characters that can't be seen, or that look like others. Each file
// is cleaned here before it's read, so that no other code has to know about them.
import unicode

// Drops the format characters, such as zero-width spaces, and leaves one kind of space and one line
// ending.
pub fn plain_text(text: Str) -> Text {
  var plain = "", is_after_cr = false
  for character in text.chars {
    match unicode.category(character) {
      :format => continue  // It doesn't even part a CR from its LF.
      :space_separator => plain.push(' ')
      _ if character == '\n' and is_after_cr => {}
      _ if ends_line(character) => plain.push('\n')
      else => plain.push_char(character)
    }

    is_after_cr = character == '\r'
  }

  plain
}

fn ends_line(character: Char) -> Bool {
  character is '\n' | '\r' | '\u{b}' | '\u{c}' | '\u{85}' | '\u{2028}' | '\u{2029}'
}
