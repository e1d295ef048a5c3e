// Writes moves into a plan's text, and leaves every other byte as it was.
import ./frequency { as_mhz }
import ./move { Move }
import ./plan_text { plain_text, words_before_comment }

pub fn with_moves(text: Str, moves: [Move]) -> Text {
  plain = plain_text(text)
  lines = plain.lines().filter(line => not line.is_empty())
  replace_parts(text, lines, lines.map(line => line_with_moves(line, moves)))
}

fn line_with_moves(line: Str, moves: [Move]) -> Text {
  words = words_before_comment(line)
  ["mic", name, _, _, ..] = words else return line
  move = moves.last_where(move => move.mic.name == name) else return line
  replace_parts(line, words[..4], ["mic", name, as_mhz(move.to), "MHz"])
}

// The parts have to be all of the text's first lines or words, in order, so that each is the next
// thing in it after some line ends or spaces. Those are kept.
fn replace_parts(text: Str, parts: [Str], replacements: [Text]) -> Text {
  var replaced = "", rest = text
  for index, part in parts {
    (gap, some(after)) = rest.cut_text(part) else panic("each part is in the text")
    replaced.add("{gap}{replacements[index]}")
    rest = after
  }

  replaced + rest
}
