// What it means for a paragraph's lines to be right. Only proofs use these. Of the code that they
// judge, they call only `Font.width_of` and `break_lines`, whose own claims are exact.
import ./expansion { Font }
import ./typesetting { Document, Line, Span }

spec fn is_soft(letter: Char) -> Bool { letter == '\u{AD}' }

pub spec fn is_in_font(letter: Char, font: Font) -> Bool {
  font.width_of(if is_soft(letter) { '-' } else { letter }) is not none
}

spec fn is_ordinary(letter: Char) -> Bool {
  letter != ' ' and letter != '-' and not is_soft(letter)
}

spec fn follows_inner(hyphen: Char, letters: [Char], end: Int) -> Bool {
  2 <= end < letters.size
    and letters[end - 1] == hyphen
    and is_ordinary(letters[end - 2])
    and is_ordinary(letters[end])
}

pub spec fn is_hyphenated(letters: [Char], end: Int) -> Bool {
  follows_inner('\u{AD}', letters, end)
}

// Whether a line may end here.
pub spec fn is_place(letters: [Char], end: Int) -> Bool {
  (1 <= end < letters.size and letters[end] == ' ' and letters[end - 1] != ' ')
    or follows_inner('-', letters, end)
    or is_hyphenated(letters, end)
    or end == letters.size
}

pub spec fn room_of(letter: Char, font: Font) -> Int {
  if is_soft(letter) { 0 } else { font.width_of(letter) else 0 }
}

pub spec fn added_at(letters: [Char], end: Int, font: Font) -> Int {
  if is_hyphenated(letters, end) { room_of('-', font) } else { 0 }
}

pub spec fn length_of(letters: [Char], start: Int, end: Int, font: Font) -> Int {
  if not (0 <= start <= end <= letters.size) { return 0 }
  letters[start..end].sum(letter => room_of(letter, font)) + added_at(letters, end, font)
}

// The line runs to the last place where it fits. If there's none, it's overfull, and ends at the
// first.
pub spec fn is_filled(line: Span, letters: [Char], measure: Int, font: Font) -> Bool {
  is_place(letters, line.end)
    and line.length == length_of(letters, line.start, line.end, font)
    and line.is_overfull == (line.length > measure)
    and (every later in line.end + 1..letters.size + 1 {
      if is_place(letters, later) { length_of(letters, line.start, later, font) > measure }
    })
    and every earlier in line.start + 1..line.end {
      if line.is_overfull { not is_place(letters, earlier) }
    }
}

// The line has something, and just a whole run of spaces, if anything, lies between it and `next`.
pub spec fn leads_to(line: Span, next: Int, letters: [Char]) -> Bool {
  line.start < line.end <= next <= letters.size
    and (every at in line.end..next { letters[at] == ' ' })
    and letters.get(next) != ' '
}

// The lines go through the paragraph from its beginning up to `next`, with no overlap.
pub spec fn run_up_to(lines: [Span], next: Int, letters: [Char]) -> Bool {
  last = lines.last() else return next == 0
  lines[0].start == 0
    and (every at in 1..lines.size { leads_to(lines[at - 1], lines[at].start, letters) })
    and leads_to(last, next, letters)
}

// A reader who goes from line to line meets all of the paragraph, in order, but for some spaces.
pub proof fn nothing_is_lost_or_repeated(lines: [Span], next: Int, letters: [Char]) {
  require run_up_to(lines, next, letters)
  decreases lines.size

  claim 0 <= next <= letters.size
    and read_back(lines, letters).filter(letter => letter != ' ')
      == letters[..next].filter(letter => letter != ' ')

  last = lines.last() else return
  nothing_is_lost_or_repeated(lines[..lines.size - 1], last.start, letters)
  prove letters[..next]
    == letters[..last.start] + letters[last.start..last.end] + letters[last.end..next]
  prove letters[last.end..next].filter(letter => letter != ' ').is_empty()
}

spec fn read_back(lines: [Span], letters: [Char]) -> [Char] {
  last = lines.last() else return []
  read_back(lines[..lines.size - 1], letters) + (letters.slice(last.start, last.end) else [])
}

pub spec fn is_printed(line: Line, span: Span, letters: [Char]) -> Bool {
  span.start <= span.end <= letters.size
    and line.text.char_list()
      == letters[span.start..span.end].filter(letter => not is_soft(letter))
        + if is_hyphenated(letters, span.end) { ['-'] } else { [] }
    and line.start == span.start
    and line.length == span.length
    and line.is_overfull == span.is_overfull
}

pub spec fn have_same_starts(was: [Span], now: [Span]) -> Bool {
  was.size == now.size and every at, line in now { line.start == was[at].start }
}

pub spec fn is_reflow(before: List<Span>?, after: List<Span>?) -> Bool {
  was = before else return after is not none
  now = after else return true
  not have_same_starts(was, now)
    or any at, line in now { line.is_overfull and not was[at].is_overfull }
}

pub spec fn lines_of(document: Document, position: Int, font: Font) -> List<Span>? {
  text = try document.paragraphs.get(position)
  typesetting.break_lines(text.char_list(), document.measure, font)
}

pub spec fn reflows(document: Document, position: Int, before: Font, after: Font) -> Bool {
  is_reflow(lines_of(document, position, before), lines_of(document, position, after))
}

pub spec fn has_reflow(document: Document, before: Font, after: Font) -> Bool {
  any position in 0..document.paragraphs.size { reflows(document, position, before, after) }
}

// This is the promise to a sealed document: each paragraph that could be set still can, with the
// same breaks, and no line that fitted sticks out.
pub spec fn keeps_breaks(document: Document, before: Font, after: Font) -> Bool {
  every position in 0..document.paragraphs.size {
    if lines_of(document, position, before) is some(was) {
      lines_of(document, position, after) is some(now)
        and now.map(line => line.start) == was.map(line => line.start)
        and every at, line in was {
          line.length > document.measure or now[at].length <= document.measure
        }
    }
  }
}
