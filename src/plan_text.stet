// Splits a plan's text into lines, words and comments.

// Editors show a lone CR as a line break, so a comment mustn't run past one and hide a microphone.
pub fn plain_text(text: Str) -> Text {
  text.trim_prefix("\u{feff}").replace("\r\n", "\n").replace("\r", "\n")
}

// Only a # that begins a word begins a comment, so Vox#1 is a name.
pub fn words_before_comment(line: Str) -> List<Str> {
  var words = line.words().list()
  if words.find_where(word => word.starts_with("#")) is some(comment) { words.truncate(comment) }
  words
}
