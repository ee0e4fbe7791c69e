import random
import ./helpers { entry_named }

// In one clump, an entry named `marked` is marked against one named `twin`. Returns whether that
// keeps a third entry, named `other`, away from the twin.
fn covers(marked: Str, twin: Str, other: Str) -> Bool {
  entries = [marked, twin, other].map(name => entry_named(name))
  ToldApart(entries, Grouping.of([0, 0, 0]), [Mark { first: 0, second: 1 }]).has(1, 2)
}

test "case is ignored in any alphabet" {
  (marked, other) = each(
    ("Jan", "JAN"),
    ("Пётр", "ПЁТР"),
    ("Νίκος", "ΝΊΚΟΣ"),
    ("Thieß", "THIESS"),
    ("Ali", "ALİ"),
    ("İpek", "ipek"),
  )
  expect covers(marked, "Jon", other) and not covers(marked, other, marked)
}

test "spaces at either end are ignored, and so is how an accent is encoded" {
  expect covers("José", "Jon", each(" José", "José\t", "\u{a0}José\u{3000}", "Jose\u{301}"))
}

test "a name that's spelt another way isn't covered" {
  expect not covers("Jan", "Jon", each("J.", "Jna", "Jan Erik", "Jan 2", "Ján", ""))
}

test "names that differ by an accent or a dot are told apart" {
  expect covers("Jörn", "Jorn", "Jörn") and covers("Sıla", "Sila", "Sıla")
}

test "a mark with a blank name tells no names apart" {
  blank = each("", " ", "\u{a0}", "?", "- -", "\u{200f}", "\u{3164}", "❤\u{fe0f}")
  expect not covers(blank, "Jon", blank) and not covers("Jon", blank, "Jon")
}

// Spaces, punctuation, symbols and invisible characters. Unicode counts some of the invisible ones
// as letters or accents, and writes ≠ as = and an accent.
const ignored: Str = " \t\n\u{a0}\u{2009}\u{3000}.,-–'’`´\"?()_·、+$©≠😀\u{20e3}\u{fffd}"
  + "\u{0}\u{1b}\u{ad}\u{34f}\u{61c}\u{115f}\u{17b4}\u{180b}\u{200b}\u{200c}\u{200d}\u{200e}\u{200f}"
  + "\u{202e}\u{2060}\u{3164}\u{fe0f}\u{feff}\u{ffa0}\u{e0041}\u{e0100}"

// Letters, numerals and accents, of every kind.
const counted: Str = "xXǅʻж李שبक7٣Ⅷ²\u{301}\u{5b4}\u{93e}"

const spellings: List<Text> = ["Jon", "Joann", "Jose\u{301}", "ALI\u{307}", "Νίκος", "שָׂרָה", "민준"]

fn with_one_of(edit rng: random.Rng, characters: Str, name: Str) -> Text {
  choices = characters.char_list()
  var chars = name.char_list()
  chars.insert(rng.below(chars.size + 1), choices[rng.below(choices.size)])
  chars.map(c => "{c}").join("")
}

fn with_noise(edit rng: random.Rng, name: Str) -> Text {
  var noisy: Text = name
  for _ in 0..rng.below(6) { noisy = with_one_of(edit rng, ignored, noisy) }
  noisy
}

test "only a letter, a numeral or an accent makes another name, wherever it is" (seed: u64) {
  var rng = random.new(seed)
  for name in spellings {
    marked = with_noise(edit rng, name)
    twin = with_noise(edit rng, "Jan")
    same = with_noise(edit rng, unicode.nfc(name))
    expect covers(marked, twin, same) and not covers(marked, same, marked)

    longer = with_one_of(edit rng, counted, name)
    other = with_noise(edit rng, longer)
    expect not covers(marked, twin, other) and covers(marked, other, same)
  }
}
