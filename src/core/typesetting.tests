import random
import ./designs { Design }
import ./plain_text { line, small_font, soften }

fn lines_of(text: Str, measure: Measure) -> List<Line>? {
  set(soften(text), measure, expansion.expand(small_font()))
}

fn font_with(widths: Map<Char, Int>) -> Font {
  expansion.expand(Map.of_pairs(widths.map((letter, units) => {
    (designs.Name("u{Int(letter)}"), Design { typed_as: letter, width: :units(units) })
  })))
}

test "a line is filled up to the measure, by borrowed widths too" {
  expect lines_of("aa aà aa", 450) == [line(0, "aa aà", 450), line(6, "aa", 200)]
  expect lines_of("aa aà aa", 449) == [line(0, "aa", 200), line(3, "aà", 200), line(6, "aa", 200)]
}

test "a line ends before spaces or after a lone hyphen, and is overfull if no end fits" {
  expect lines_of("aa-aa  i", 300) == [line(0, "aa-", 260), line(3, "aa", 200), line(7, "i", 40)]
  expect lines_of("aaaa i", 300) == [line(0, "aaaa", 400, is_overfull: true), line(5, "i", 40)]
  expect lines_of("aa--aa", 300) == [line(0, "aa--aa", 520, is_overfull: true)]
}

test "a soft hyphen is printed and measured only where a line breaks at it" {
  expect lines_of("aa~a~i a", 340) == [line(0, "aaai", 340), line(7, "a", 100)]
  expect lines_of("aa~a~i a", 339) == [line(0, "aa-", 260), line(3, "ai a", 290)]
  expect lines_of("a~ ~a~", 100) == [line(0, "a", 100), line(3, "a", 100)]
  expect lines_of("~", 100) == [line(0, "", 0)]
}

test "a paragraph needs each of its characters, and the hyphen in place of a soft one" {
  expect lines_of("ab", 450) is none
  expect set("a a", 1, font_with(Map.of_pairs([('a', 1)]))) is none
  expect set(soften("a~"), 9, font_with(Map.of_pairs([('a', 1), (soft_hyphen, 1)]))) is none
  expect set(soften("a~"), 9, font_with(Map.of_pairs([('a', 1), (soft_hyphen, 1), ('-', 1)])))
    == [line(0, "a", 1)]
}

test "the longest paragraph is set quickly, even if each line could hold most of it" {
  font = font_with(Map.of_pairs([('a', 1), ('-', 1_000_000_000)]))
  for _ in 0..20 {
    expect set(soften("a~".repeat(25_000)), 12_500, font)?.size == 12_501
  }
}

test "lines agree with the plain way to set them" (seed: u64) {
  var rng = random.new(seed)
  alphabet: List<Char> = ['a', 'a', 'é', 'é', '𠀀', ' ', '-', soft_hyphen, soft_hyphen]
  for _ in 0..50 {
    widths = Map.of(alphabet.filter(_ => rng.below(30) > 0), letter => (letter, rng.below(5)))
    letters = List.filled_by(rng.below(25), _ => alphabet[rng.below(alphabet.size)])
    (paragraph, measure) = (Text.from_chars(letters), 1 + rng.below(12))
    expect set(paragraph.trim(), measure, font_with(widths))
      == plain_text.set(paragraph.trim(), measure, widths)
  }
}
