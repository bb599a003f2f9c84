// Breaks a paragraph into lines. Each is filled in turn, and spaces aren't stretched.
import json { Json }
import sql { Row }
import ./expansion { Font }
import ./geometry { Width }

const soft_hyphen = '\u{AD}'

// The room on a line.
pub type Measure = Int where 1 <= it <= 1_000_000_000

pub data Document is Row {
  id: Int,
  font_id: Int,
  title: Text,
  measure: Measure,
  paragraphs: List<Text>,
  is_sealed: Bool,
}

// The code points that a line takes from its paragraph. The spaces at a break are in no line.
pub data Span { start: Size, end: Size, length: Int, is_overfull: Bool }

pub data Line is Json { start: Size, text: Text, length: Int, is_overfull: Bool }

// Returns a paragraph's lines as they're printed, or none if the font lacks a character of it.
pub fn set(paragraph: Str, measure: Measure, font: Font) -> List<Line>? {
  letters = paragraph.char_list()
  (try break_lines(letters, measure, font)).map(span => print(span, letters))
}

fn print(span: Span, letters: [Char]) -> Line {
  var printed = letters[span.start..span.end].filter(letter => letter != soft_hyphen)
  if adds_hyphen(letters, span.end) { printed.push('-') }
  Line {
    start: span.start,
    text: Text.from_chars(printed),
    length: span.length,
    is_overfull: span.is_overfull,
  }
}

// Like `set`, without making each line's text. Its time is in proportion to the paragraph's size.
pub fn break_lines(letters: [Char], measure: Measure, font: Font) -> List<Span>? {
  offsets = try offsets_of(letters, font)
  least = least_reaches(letters, offsets, font)
  var spans = List<Span>(), start: Size = 0
  while start < letters.size {
    // The line ends at the first place after which none fits.
    limit = offsets[start] + measure
    var end: Size = start + 1
    while end < letters.size and (not may_end(letters, end) or least[end + 1] <= limit) { end += 1 }

    length = reach(letters, offsets, end, font) - offsets[start]
    spans.push(Span { start, end, length, is_overfull: length > measure })
    start = after_spaces(letters, end)
  }

  spans
}

// Returns the room that's taken before each code point, and then that of the whole paragraph.
fn offsets_of(letters: [Char], font: Font) -> List<Int>? {
  var offsets: List<Int> = [0]
  for at, letter in letters { offsets.push(offsets[at] + try room_for(letter, font)) }
  offsets
}

// A soft hyphen takes no room, but needs the hyphen that it may be printed as.
fn room_for(letter: Char, font: Font) -> Width? {
  if letter == soft_hyphen { font.width_of('-').map(_ => 0) } else { font.width_of(letter) }
}

// The offset that a line reaches if it ends here.
fn reach(letters: [Char], offsets: [Int], end: Size, font: Font) -> Int {
  if not adds_hyphen(letters, end) { return offsets[end] }
  offsets[end] + (font.width_of('-') else panic("a soft hyphen needs the hyphen"))
}

// For each position, the least reach of a line that ends there or later. A printed soft hyphen can
// reach past a later place, so without this, each line might search the rest of the paragraph.
fn least_reaches(letters: [Char], offsets: [Int], font: Font) -> List<Int> {
  var least = copy offsets
  for end in reverse 0..letters.size {
    later = least[end + 1]
    least[end] = if may_end(letters, end) {
      min(reach(letters, offsets, end, font), later)
    } else {
      later
    }
  }

  least
}

// Whether a line may end just before this code point.
fn may_end(letters: [Char], end: Size) -> Bool {
  if end == 0 { return false }
  (letters[end] == ' ' and letters[end - 1] != ' ') or splits_word(letters, end)
}

fn adds_hyphen(letters: [Char], end: Size) -> Bool {
  splits_word(letters, end) and letters[end - 1] == soft_hyphen
}

// Whether this position follows a hyphen or a soft hyphen that's inside a word.
fn splits_word(letters: [Char], end: Size) -> Bool {
  2 <= end < letters.size
    and is_hyphen(letters[end - 1])
    and is_in_word(letters[end - 2])
    and is_in_word(letters[end])
}

fn is_hyphen(letter: Char) -> Bool { letter == '-' or letter == soft_hyphen }

fn is_in_word(letter: Char) -> Bool { letter != ' ' and not is_hyphen(letter) }

fn after_spaces(letters: [Char], from: Size) -> Size {
  var at = from
  while at < letters.size and letters[at] == ' ' { at += 1 }
  at
}
