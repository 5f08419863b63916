// The proofs take the folding of names and words as given, so it's tried here.
import unicode
import ./fixtures { entry }

table Part | usual: Str | other: Str {
  hale     | "Hale"     | "HALE"
  finch    | "Finch"    | "finch"
  dock     | "Dock9"    | "dock 9"
  zurich   | "Zürich"   | "ZURICH"
  initials | "JPK"      | "J.P.K."
}

type Parts = List<Part> where 1 <= it.size <= 3

test "names are the same just if their words are, however they're written" (
  parts: Parts,
  others: Parts,
) {
  gap = each(" ", " & ", " and ", ", ", "—", "\u{a0}")
  ending = each("", " Inc.", ", L.L.C.", " Company Ltd", " GmbH")
  name = parts.map(part => part.usual).join(" ")
  expect is_same_name(name, "The {parts.map(part => part.other).join(gap)}{ending}")
  expect is_same_name(name, others.map(part => part.other).join(gap) + ending) == (parts == others)
}

test "a name is the same as itself, unless it's blank" (name: Text) {
  expect is_same_name(name, name) == not name.is_blank()
}

// Each list is of one kind of cost.
const kinds: List<Text> = [
  "arbitration disputes lawsuit Litigation",
  "layoffs redundancy redundancies restructuring severance",
  "impairment obsolete write-down write-offs writeoff written",
  "floods flooding hurricane storm",
  "relocating relocation",
  "headhunters recruiter recruiting recruitment",
  "recalls",
  "penalty penalties",
]

test "a word for a kind of cost finds the other words for that kind, and no others" {
  for kind, words in kinds {
    for word in words.words() {
      profile = Profile(word, [])
      for other_kind, others in kinds {
        for other in others.words() {
          found = profile.likeness(Line(entry("A", "2024-01-01", 1, memo: other)))
          expect (found == :topic) == (kind == other_kind)
        }
      }
    }
  }
}

test "a sign beside a name or a word doesn't hide it" {
  profile = Profile("Lawsuit", [entry("A", "2025-01-01", 1, vendor: "Acme")])
  expect profile.likeness(Line(entry("B", "2024-01-01", 9, vendor: "Acme®"))) == :vendor
  expect profile.likeness(
    Line(entry("C", "2024-01-01", 9, vendor: "", account: "", memo: "Lawsuit…"))
  ) == :topic
}

test "any punctuation, symbol or space ends a word, as a plain space does" {
  for code in 0x80..0x3100 {
    char = Char.of(code) else continue
    if not unicode.is_punctuation_or_symbol(char) and not char.is_space() { continue }
    expect telling_words("{char}Café{char}lawsuits{char}") == ["cafe", "lawsuit"]
    expect is_same_name("{char}Acme{char}Ltd{char}", "Acme")
  }
}

// The zero-width space isn't a space to Unicode, and nor is the soft hyphen a sign.
test "“write off” and “write down” are one word each, whatever spaces or signs are between" {
  (second, word) = each(("off", "writeoff"), ("OFFS", "writeoff"), ("Down", "writedown"))
  for code in 0..0x3100 {
    char = Char.of(code) else continue
    is_invisible = char is '\u{ad}' | '\u{200b}'
    if not (unicode.is_punctuation_or_symbol(char) or char.is_space() or is_invisible) { continue }
    for gap in ["{char}", " {char} ", "-{char}{char}"] {
      expect telling_words("Soup (Write{gap}{second}), expired") == ["soup", word, "expired"]
    }
  }
}

test telling_words {
  "Write office manual"     => ["write", "office", "manual"]
  "Write it down"           => ["write", "down"]
  "Underwrite down payment" => ["underwrite", "down"]
  "Write-back"              => ["writeback"]
}
