// What the tests of documents share: a small font, and a slow way to set a paragraph that follows
// the rule word for word.
import ./designs { Design, Name }
import ./typesetting { Line }

// à borrows its width through á from a.
pub fn small_font() -> Map<Name, Design> {
  Map.of_pairs([
    ("space", Design { typed_as: ' ', width: :units(50) }),
    ("hyphen", Design { typed_as: '-', width: :units(60) }),
    ("a", Design { typed_as: 'a', width: :units(100) }),
    ("i", Design { typed_as: 'i', width: :units(40) }),
    ("aacute", Design { typed_as: 'á', width: :from("a") }),
    ("agrave", Design { typed_as: 'à', width: :from("aacute") }),
  ])
}

// The tests write ~ for a soft hyphen, which can't be seen.
pub fn soften(text: Str) -> Text { text.replace("~", "\u{AD}") }

pub fn line(start: Size, text: Str, length: Int, is_overfull: Bool = false) -> Line {
  Line { start, text, length, is_overfull }
}

pub fn set(paragraph: Str, measure: Int, widths: Map<Char, Int>) -> List<Line>? {
  if not paragraph.replace("\u{AD}", "-").chars.all(letter => widths.has(letter)) { return none }

  letters = paragraph.replace("\u{AD}", "~").char_list()
  var lines = List<Line>(), start: Size = 0
  while start < letters.size {
    var choices = List<(Line, Size)>()
    for end in start + 1..=letters.size {
      (added, next) = break_at(letters, end) else continue
      text = Text.from_chars(letters[start..end]).replace("~", "") + added
      length = text.char_list().sum(letter => widths[letter])
      choices.push((line(start, text, length, length > measure), next))
    }

    (chosen, next) = choices.last_where(choice => not choice.0.is_overfull) else choices[0]
    lines.push(chosen)
    start = next
  }

  lines
}

// If a line may end here, returns what's printed after it, and where the next one starts.
fn break_at(letters: [Char], end: Size) -> (Text, Size)? {
  if end == letters.size { return ("", end) }
  if letters[end - 1] == ' ' { return none }
  if letters[end] == ' ' {
    return ("", end + try letters[end..].find_where(each => each != ' '))
  }

  if [try letters.get(end - 2), letters[end]].any(each => each is ' ' | '-' | '~') { return none }
  match letters[end - 1] {
    '-' => ("", end)
    '~' => ("-", end)
    else => none
  }
}
