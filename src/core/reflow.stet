// Which paragraphs would break differently in the font that some edits would leave.
import json { Json }
import ./expansion { Font }
import ./line_rules
import ./typesetting { Document, Line, Span }

// A count is none if that font lacks a character of any of the document's paragraphs.
pub data DocumentChange {
  id: Int,
  title: Text,
  is_sealed: Bool,
  paragraphs: List<Int>,  // The positions of those that reflow.
  lines_before: Int?,
  lines_after: Int?,
}

pub DocumentChange is Json { writes_null = true }

// Returns just the documents that have a paragraph that reflows, in the same order.
pub fn changed_documents(documents: [Document], before: Font, after: Font) -> List<DocumentChange> {
  claim every document in documents {
    if line_rules.has_reflow(document, before, after) {
      result.any(listed => describes(listed, document, before, after))
    }
  }

  claim every listed in result {
    any document in documents {
      line_rules.has_reflow(document, before, after) and describes(listed, document, before, after)
    }
  }

  documents
    .map(document => change_to(document, before, after))
    .filter(change => not change.paragraphs.is_empty())
}

spec fn describes(change: DocumentChange, document: Document, before: Font, after: Font) -> Bool {
  change.id == document.id and change.is_sealed == document.is_sealed and every position: Int {
    change.paragraphs.has(position) == line_rules.reflows(document, position, before, after)
  }
}

fn change_to(document: Document, before: Font, after: Font) -> DocumentChange {
  claim describes(result, document, before, after)
  claim result.paragraphs.is_empty() == not line_rules.has_reflow(document, before, after)

  (was, now) = (layout_of(document, before), layout_of(document, after))
  DocumentChange {
    id: document.id,
    title: document.title,
    is_sealed: document.is_sealed,
    paragraphs: List.filled_by(was.size, at => at).filter(at => reflows(was[at], now[at])),
    lines_before: count_lines(was),
    lines_after: count_lines(now),
  }
}

fn layout_of(document: Document, font: Font) -> List<List<Span>?> {
  claim result.size == document.paragraphs.size
  claim every position, lines in result { lines == line_rules.lines_of(document, position, font) }

  document.paragraphs.map(text => typesetting.break_lines(text.char_list(), document.measure, font))
}

fn reflows(before: List<Span>?, after: List<Span>?) -> Bool {
  claim result == line_rules.is_reflow(before, after)

  was = before else return after is not none
  now = after else return true
  if was.size != now.size { return true }

  for at, line in now {
    if line.start != was[at].start or (line.is_overfull and not was[at].is_overfull) { return true }
  }

  false
}

fn count_lines(layout: [List<Span>?]) -> Int? {
  var count = 0
  for lines in layout { count += try lines?.size }
  count
}

pub data ParagraphChange { position: Int, before: List<Line>?, after: List<Line>? }
pub ParagraphChange is Json { writes_null = true }

// Returns the lines of just the paragraphs that reflow.
pub fn changed_paragraphs(document: Document, before: Font, after: Font) -> List<ParagraphChange> {
  claim every position: Int {
    result.any(listed => listed.position == position)
      == line_rules.reflows(document, position, before, after)
  }

  claim every listed in result {
    document.paragraphs.get(listed.position) is some(text)
      and listed.before == typesetting.set(text, document.measure, before)
      and listed.after == typesetting.set(text, document.measure, after)
  }

  change_to(document, before, after).paragraphs.map(position => ParagraphChange {
    position,
    before: typesetting.set(document.paragraphs[position], document.measure, before),
    after: typesetting.set(document.paragraphs[position], document.measure, after),
  })
}
