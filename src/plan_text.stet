// Splits a plan's text into lines, words and comments.

// Editors show a lone CR as a line break, so a comment mustn't run past one and hide a microphone.
pub fn plain_text(text: Str) -> Text {
  text.trim_prefix("\u{feff}").replace("\r\n", "\n").replace("\r", "\n")
}

// Only some editors show these as line breaks, so it's unclear where a comment that has one ends.
pub fn may_hide_a_line(line: Str) -> Bool {
  line.cut('#').1 is some(rest)
    and rest.chars.any(char => char is '\u{b}' | '\u{c}' | '\u{85}' | '\u{2028}' | '\u{2029}')
}

// Only a # that begins a word begins a comment, so Vox#1 is a name.
pub fn words_before_comment(line: Str) -> List<Str> {
  var words = line.words().list()
  if words.find_where(word => word.starts_with("#")) is some(comment) { words.truncate(comment) }
  words
}
