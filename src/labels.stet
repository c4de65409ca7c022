// What a round is called in the output.

// A control character could make a terminal hide or rewrite the total that follows the label.
pub type Label = Text where it.chars.all(c => is_allowed(c))

// A byte order mark can't be seen, and would hide a repeated header.
pub fn is_allowed(c: Char) -> Bool {
  c == '\t' or c is not '\u{0}'..='\u{1f}' | '\u{7f}'..='\u{9f}' | '\u{feff}'
}
