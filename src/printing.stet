// The rule for outside text that a result prints as it is, which is a lot's id or a host's name.

// Such text can't start a line, control a terminal or change the direction of what follows it.
pub fn is_safe_to_print(text: Str) -> Bool {
  not text.char_list().any(char => char.is_unsafe_to_print())
}
