import ./designs { Name }
import ./geometry { Width }
import ./plain_text { small_font, soften }

fn font_with(name: Name, units: Width?) -> Font {
  var all = small_font()
  if units is some(width) { all[name].width = :units(width) } else { all.swap_remove(name) }
  expansion.expand(all)
}

// The paragraphs that reflow when one width changes, and the counts of lines before and after.
fn outcome(
  paragraphs: [Text],
  measure: typesetting.Measure,
  name: Name,
  was: Width?,
  now: Width?,
) -> (List<Int>, Int?, Int?) {
  document = Document {
    id: 1,
    font_id: 1,
    title: "Old",
    measure,
    paragraphs: paragraphs.map(text => soften(text)),
    is_sealed: false,
  }

  change = change_to(document, font_with(name, was), font_with(name, now))
  (change.paragraphs, change.lines_before, change.lines_after)
}

test "a paragraph reflows if a line starts elsewhere, and not if it only has another length" {
  expect outcome(["i", "aa aà aa"], 450, "a", 100, 101) == ([1], 3, 4)
  expect outcome(["i", "aa aà aa"], 450, "a", 101, 100) == ([1], 4, 3)
  expect outcome(["i", "aa aà aa"], 450, "a", 100, 99) == ([], 3, 3)
  expect outcome(["aa a a"], 350, "a", 100, 101) == ([0], 2, 2)
}

test "a line reflows by becoming overfull, but not by staying so or coming to fit" {
  expect outcome(["aa"], 200, "a", 100, 101) == ([0], 1, 1)
  expect outcome(["aa"], 200, "a", 101, 500) == ([], 1, 1)
  expect outcome(["aa"], 200, "a", 101, 100) == ([], 1, 1)
  expect outcome(["aaa aa"], 200, "a", 100, 101) == ([0], 2, 2)
}

test "a paragraph reflows by losing or gaining its lines, but not by staying without them" {
  expect outcome(["a", "i"], 450, "i", 40, none) == ([1], 2, none)
  expect outcome(["a", "i"], 450, "i", none, 40) == ([1], none, 2)
  expect outcome(["b", "aa aà aa"], 450, "a", 100, 101) == ([1], none, none)
}
