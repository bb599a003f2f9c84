// Which paragraphs would break differently in the font that some edits would leave.
import json { Json }
import ./expansion { Font }
import ./typesetting { Document, Line, Span }

// A count is none if that font lacks a character of any of the document's paragraphs.
pub data DocumentChange {
  id: Int,
  title: Text,
  is_sealed: Bool,
  paragraphs: List<Int>,  // The positions of those that reflow.
  lines_before: Int?,
  lines_after: Int?,
}

pub DocumentChange is Json { writes_null = true }

// Returns just the documents that have a paragraph that reflows, in the same order.
pub fn changed_documents(documents: [Document], before: Font, after: Font) -> List<DocumentChange> {
  documents
    .map(document => change_to(document, before, after))
    .filter(change => not change.paragraphs.is_empty())
}

fn change_to(document: Document, before: Font, after: Font) -> DocumentChange {
  (was, now) = (layout_of(document, before), layout_of(document, after))
  DocumentChange {
    id: document.id,
    title: document.title,
    is_sealed: document.is_sealed,
    paragraphs: List.filled_by(was.size, at => at).filter(at => reflows(was[at], now[at])),
    lines_before: count_lines(was),
    lines_after: count_lines(now),
  }
}

fn layout_of(document: Document, font: Font) -> List<List<Span>?> {
  document.paragraphs.map(text => typesetting.break_lines(text.char_list(), document.measure, font))
}

fn reflows(before: List<Span>?, after: List<Span>?) -> Bool {
  was = before else return after is not none
  now = after else return true
  if was.size != now.size { return true }

  for at, line in now {
    if line.start != was[at].start or (line.is_overfull and not was[at].is_overfull) { return true }
  }

  false
}

fn count_lines(layout: [List<Span>?]) -> Int? {
  var count = 0
  for lines in layout { count += try lines?.size }
  count
}

pub data ParagraphChange { position: Int, before: List<Line>?, after: List<Line>? }
pub ParagraphChange is Json { writes_null = true }

// Returns the lines of just the paragraphs that reflow.
pub fn changed_paragraphs(document: Document, before: Font, after: Font) -> List<ParagraphChange> {
  change_to(document, before, after).paragraphs.map(position => ParagraphChange {
    position,
    before: typesetting.set(document.paragraphs[position], document.measure, before),
    after: typesetting.set(document.paragraphs[position], document.measure, after),
  })
}
