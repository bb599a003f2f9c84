// Breaks a paragraph into lines. Each is filled in turn, and spaces aren't stretched.
import json { Json }
import sql { Row }
import ./expansion { Font }
import ./geometry { Width }
import ./line_rules

const soft_hyphen = '\u{AD}'

// The room on a line.
pub type Measure = Int where 1 <= it <= 1_000_000_000

pub data Document is Row {
  id: Int,
  font_id: Int,
  title: Text,
  measure: Measure,
  paragraphs: List<Text>,
  is_sealed: Bool,
}

// The code points that a line takes from its paragraph. The spaces at a break are in no line.
pub data Span { start: Size, end: Size, length: Int, is_overfull: Bool }

pub data Line is Json { start: Size, text: Text, length: Int, is_overfull: Bool }

// Returns a paragraph's lines as they're printed, or none if the font lacks a character of it.
pub fn set(paragraph: Str, measure: Measure, font: Font) -> List<Line>? {
  claim (result is none) == (break_lines(paragraph.char_list(), measure, font) is none)
  claim if result is some(lines) {
    break_lines(paragraph.char_list(), measure, font) is some(spans)
      and lines.size == spans.size
      and every at, line in lines {
        line_rules.is_printed(line, spans[at], paragraph.char_list())
      }
  }

  letters = paragraph.char_list()
  (try break_lines(letters, measure, font)).map(span => print(span, letters))
}

fn print(span: Span, letters: [Char]) -> Line {
  claim line_rules.is_printed(result, span, letters)

  var printed = letters[span.start..span.end].filter(letter => letter != soft_hyphen)
  if adds_hyphen(letters, span.end) { printed.push('-') }
  Line {
    start: span.start,
    text: Text.from_chars(printed),
    length: span.length,
    is_overfull: span.is_overfull,
  }
}

// Like `set`, without making each line's text. Its time is in proportion to the paragraph's size.
pub fn break_lines(letters: [Char], measure: Measure, font: Font) -> List<Span>? {
  claim (result is not none) == every letter in letters { line_rules.is_in_font(letter, font) }
  claim if result is some(lines) { line_rules.run_up_to(lines, letters.size, letters) }
  claim if result is some(lines) {
    every line in lines { line_rules.is_filled(line, letters, measure, font) }
  }

  offsets = try offsets_of(letters, font)
  least = least_reaches(letters, offsets, font)
  var spans = List<Span>(), start: Size = 0
  while start < letters.size {
    invariant line_rules.run_up_to(spans, start, letters)

    span = fill_line(letters, offsets, least, start, measure, font)
    spans.push(span)
    start = after_spaces(letters, span.end)
  }

  spans
}

// The line ends at the first place after which none fits.
fn fill_line(
  letters: [Char],
  offsets: [Int],
  least: [Int],
  start: Size,
  measure: Measure,
  font: Font,
) -> Span {
  proved require start < letters.size
  proved require are_offsets(offsets, letters, font) and are_least(least, letters, offsets, font)

  claim result.start == start and start < result.end <= letters.size
  claim line_rules.is_filled(result, letters, measure, font)

  limit = offsets[start] + measure
  var end: Size = start + 1
  while end < letters.size and (not may_end(letters, end) or least[end + 1] <= limit) {
    invariant start < end <= letters.size
    invariant least[end] <= limit
      or every earlier in start + 1..end { not line_rules.is_place(letters, earlier) }

    end += 1
  }

  prove every later in end + 1..letters.size + 1 {
    if line_rules.is_place(letters, later) {
      line_rules.length_of(letters, start, later, font) > measure
    }
  } by {
    is_no_more(least, end + 1, later, letters, offsets, font)
  }

  length = reach(letters, offsets, end, font) - offsets[start]
  Span { start, end, length, is_overfull: length > measure }
}

spec fn are_offsets(offsets: [Int], letters: [Char], font: Font) -> Bool {
  offsets.size == letters.size + 1 and every at, offset in offsets {
    offset == letters[..at].sum(letter => line_rules.room_of(letter, font))
  }
}

spec fn are_least(least: [Int], letters: [Char], offsets: [Int], font: Font) -> Bool {
  least.size == letters.size + 1
    and offsets.size == least.size
    and least[letters.size] == offsets[letters.size]
    and every end in 0..letters.size {
      least[end]
        == if line_rules.is_place(letters, end) {
          min(offsets[end] + line_rules.added_at(letters, end, font), least[end + 1])
        } else {
          least[end + 1]
        }
    }
}

// No later place reaches less far, so if the least doesn't fit, none does.
proof fn is_no_more(
  least: [Int],
  from: Int,
  end: Int,
  letters: [Char],
  offsets: [Int],
  font: Font,
) {
  require are_least(least, letters, offsets, font)
  require 0 <= from <= end <= letters.size and line_rules.is_place(letters, end)
  decreases end - from

  claim least[from] <= offsets[end] + line_rules.added_at(letters, end, font)

  if from < end { is_no_more(least, from + 1, end, letters, offsets, font) }
}

// Returns the room that's taken before each code point, and then that of the whole paragraph.
fn offsets_of(letters: [Char], font: Font) -> List<Int>? {
  claim (result is not none) == every letter in letters { line_rules.is_in_font(letter, font) }
  claim if result is some(offsets) { are_offsets(offsets, letters, font) }

  var offsets: List<Int> = [0]
  for at, letter in letters { offsets.push(offsets[at] + try room_for(letter, font)) }
  offsets
}

// A soft hyphen takes no room, but needs the hyphen that it may be printed as.
fn room_for(letter: Char, font: Font) -> Width? {
  if letter == soft_hyphen { font.width_of('-').map(_ => 0) } else { font.width_of(letter) }
}

// The offset that a line reaches if it ends here.
fn reach(letters: [Char], offsets: [Int], end: Size, font: Font) -> Int {
  if not adds_hyphen(letters, end) { return offsets[end] }
  offsets[end] + (font.width_of('-') else panic("a soft hyphen needs the hyphen"))
}

// For each position, the least reach of a line that ends there or later. A printed soft hyphen can
// reach past a later place, so without this, each line might search the rest of the paragraph.
fn least_reaches(letters: [Char], offsets: [Int], font: Font) -> List<Int> {
  proved require offsets.size == letters.size + 1

  claim are_least(result, letters, offsets, font)

  var least = copy offsets
  for end in reverse 0..letters.size {
    later = least[end + 1]
    least[end] = if may_end(letters, end) {
      min(reach(letters, offsets, end, font), later)
    } else {
      later
    }
  }

  least
}

// Whether a line may end just before this code point.
fn may_end(letters: [Char], end: Size) -> Bool {
  if end == 0 { return false }
  (letters[end] == ' ' and letters[end - 1] != ' ') or splits_word(letters, end)
}

fn adds_hyphen(letters: [Char], end: Size) -> Bool {
  splits_word(letters, end) and letters[end - 1] == soft_hyphen
}

// Whether this position follows a hyphen or a soft hyphen that's inside a word.
fn splits_word(letters: [Char], end: Size) -> Bool {
  2 <= end < letters.size
    and is_hyphen(letters[end - 1])
    and is_in_word(letters[end - 2])
    and is_in_word(letters[end])
}

fn is_hyphen(letter: Char) -> Bool { letter == '-' or letter == soft_hyphen }

fn is_in_word(letter: Char) -> Bool { letter != ' ' and not is_hyphen(letter) }

fn after_spaces(letters: [Char], from: Size) -> Size {
  var at = from
  while at < letters.size and letters[at] == ' ' { at += 1 }
  at
}
