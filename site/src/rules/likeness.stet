// When an entry counts as similar to those that a claim cites.
import text_search
import unicode
import ./ledger { Entry }
import ./money { Money }

part proofs/likeness

pub table Likeness    | label: Str {
  vendor              | "Same vendor"
  account_and_wording | "Same account and wording"
  account_and_size    | "Same account and size"
  topic               | "Same kind of cost"
  wording             | "Same wording"
}

// The costs that sellers most often call exceptional. Any one of these words says what a cost was,
// whichever account it's in. They're spelled as `telling_words` leaves them.
table Topic  | words: Str {
  dispute    | "arbitration dispute lawsuit litigation"
  severance  | "layoff redundancie redundancy restructuring severance"
  write_off  | "impairment obsolete writedown writeoff written"
  damage     | "flood flooding hurricane storm"
  relocation | "relocating relocation"
  recruiting | "headhunter recruiter recruiting recruitment"
  recall     | "recall"
  penalty    | "penaltie penalty"
}

const topic_of_word = Map.of_pairs(
  Topic.all.flat_map(topic => topic.words.words().list().map(word => (Text(word), topic)))
)

fn topics_of(words: [Text]) -> List<Topic> {
  claim are_topics_of(result, words)

  words.filter_map(word => topic_of_word.get(word))
}

spec fn are_topics_of(topics: [Topic], words: [Text]) -> Bool {
  every topic in Topic.all {
    topics.has(topic) == any word in words { is_word_for(word, topic) }
  }
}

spec fn is_word_for(word: Str, topic: Topic) -> Bool {
  opaque
  topic_of_word.get(word) == topic
}

// What the costs of one group have in common. Blank accounts are all none.
pub data Heading { account: Text?, wording: Text }

// An entry with its names and words folded for comparison, which is slow enough to do only once.
pub type Line {
  pub readonly entry: Entry,
  vendor: Text?,
  account: Text?,
  words: List<Text>,
  topics: List<Topic>,
  pub readonly heading: Heading,
}
  claim @vendor == name_key(@entry.vendor) and @account == name_key(@entry.account)
  claim (@vendor is none) == @entry.vendor.is_blank()
  claim identical(@words, telling_words(@entry.memo)) and are_topics_of(@topics, @words)
  claim @heading == Heading { account: name_key(@entry.account), wording: wording_of(@entry.memo) }

pub fn Line.new(entry: Entry) -> Line {
  claim result.entry == entry

  (account, words) = (name_key(entry.account), telling_words(entry.memo))
  Line {
    entry,
    vendor: name_key(entry.vendor),
    heading: Heading { account, wording: alphabetical(words) },
    account,
    topics: topics_of(words),
    words,
  }
}

// Two memos have the same wording if they have the same set of telling words.
pub fn wording_of(memo: Str) -> Text { alphabetical(telling_words(memo)) }

fn alphabetical(words: [Text]) -> Text { words.sorted().join(" ") }

pub spec fn have_one_account(a: Entry, b: Entry) -> Bool {
  opaque
  is_same_name(a.account, b.account)
}

pub fn Line.shares_account(self, other: Line) -> Bool {
  claim result == have_one_account(@entry, other.entry)

  @account is not none and @account == other.account
}

// What a claim's entries look like. `sizes` has their amounts, by account.
pub type Profile {
  pub readonly title: Text,
  pub readonly cited: List<Entry>,
  vendors: List<Text>,
  sizes: Map<Text, List<Money>>,
  words: Set<Text>,
  topics: List<Topic>,
}
  claim @is_of(@title, @cited)

pub fn Profile.new(title: Str, cited: [Entry]) -> Profile {
  claim identical(result.title, title) and identical(result.cited, cited)

  var sizes = Map<Text, List<Money>>(), words = Set.of(telling_words(title))
  for at, entry in cited {
    invariant every word: Text { words.has(word) == is_claims_word(word, title, cited[..at]) }
    invariant are_sizes_of(sizes, cited[..at])

    words.extend(telling_words(entry.memo))
    if name_key(entry.account) is some(account) {
      sizes.get_or_insert(account, []).push(entry.amount.abs())
    }
  }

  Profile {
    title,
    cited,
    vendors: cited.filter_map(entry => name_key(entry.vendor)),
    sizes,
    topics: topics_of(words.keys()),
    words,
  }
}

spec fn Profile.is_of(self, title: Str, cited: [Entry]) -> Bool {
  opaque
  (every key: Text {
    @vendors.has(key) == any it in cited { name_key(it.vendor) == key }
  })
    and (every word: Text { @words.has(word) == is_claims_word(word, title, cited) })
    and are_sizes_of(@sizes, cited)
    and are_topics_of(@topics, @words.keys())
}

spec fn are_sizes_of(sizes: Map<Text, List<Money>>, cited: [Entry]) -> Bool {
  (every it in cited {
    if name_key(it.account) is some(key) {
      sizes.get(key) is some(amounts) and amounts.has(it.amount.abs())
    }
  })
    and every key, amounts in sizes {
      amounts.size > 0 and every amount in amounts {
        any it in cited { name_key(it.account) == key and it.amount.abs() == amount }
      }
    }
}

// README.md's test of likeness, for a claim that has this title and cites these entries.
pub spec fn is_similar(entry: Entry, title: Str, cited: [Entry]) -> Bool {
  opaque

  if any it in cited { is_same_name(it.vendor, entry.vendor) } { return true }
  words = telling_words(entry.memo)
  in_common = words.count(word => is_claims_word(word, title, cited))
  in_common >= 2
    or (any it in cited {
      is_same_name(it.account, entry.account) and (in_common >= 1 or is_within_double(it, entry))
    })
    or shares_topic(words, title, cited)
}

spec fn is_claims_word(word: Str, title: Str, cited: [Entry]) -> Bool {
  telling_words(title).has(word) or any it in cited { telling_words(it.memo).has(word) }
}

pub spec fn has_claims_topic(entry: Entry, title: Str, cited: [Entry]) -> Bool {
  shares_topic(telling_words(entry.memo), title, cited)
}

spec fn shares_topic(words: [Text], title: Str, cited: [Entry]) -> Bool {
  opaque
  any topic in Topic.all {
    is_claims_topic(topic, title, cited) and any word in words { is_word_for(word, topic) }
  }
}

spec fn is_claims_topic(topic: Topic, title: Str, cited: [Entry]) -> Bool {
  any word: Text {
    is_word_for(word, topic) and is_claims_word(word, title, cited)
  }
}

spec fn is_within_double(a: Entry, b: Entry) -> Bool {
  max(a.amount.abs(), b.amount.abs()) <= min(a.amount.abs(), b.amount.abs()) * 2
}

// The vendor is enough by itself, since a seller can move a cost to an account for exceptional
// items and reword it, but can't change who was paid.
pub fn Profile.likeness(self, line: Line) -> Likeness? {
  claim (result is not none) == is_similar(line.entry, @title, @cited)
  claim if any it in @cited { it.vendor == line.entry.vendor and not it.vendor.is_blank() } {
    result is not none
  }

  proof parts_follow_rule(self, line)
  if line.vendor is some(vendor) and @vendors.has(vendor) { return :vendor }

  shared_words = line.words.count(word => @words.has(word))
  if line.account is some(account) and @sizes.get(account) is some(sizes) {
    if shared_words >= 1 { return :account_and_wording }
    if sizes.any(size => is_near(size, line.entry.amount.abs())) { return :account_and_size }
  }

  if shared_words >= 2 { return :wording }
  if @is_same_kind(line) { :topic } else { none }
}

// Whether the line has a word for the same kind of cost as the claim.
pub fn Profile.is_same_kind(self, line: Line) -> Bool {
  claim result == has_claims_topic(line.entry, @title, @cited)

  proof topics_follow_rule(self, @title, @cited, line)
  line.topics.any(topic => @topics.has(topic))
}

fn is_near(a: Money, b: Money) -> Bool { a <= b * 2 and b <= a * 2 }

const company_words =
  word_set("and the co company corp corporation inc incorporated limited llc llp lp ltd plc gmbh")

// "Hale & Finch, LLP" and "HALE AND FINCH" have the same key. A blank name has none.
fn name_key(name: Str) -> Text? {
  if name.is_blank() { return none }
  key = split_words(name.replace(".", "")).filter(word => not company_words.has(word)).join("")
  if key.is_empty() { name } else { key }
}

pub fn is_same_name(name: Str, other: Str) -> Bool {
  name_key(name) is some(key) and name_key(other) == key
}

// These are in all kinds of memos, so sharing one says nothing.
const common_words = word_set(
  "and are for from not our per the via was with "
    + "bill charge cost expense fee invoice paid payment service "
    + "annual month monthly quarter quarterly week weekly year "
    + "exceptional extraordinary non nonrecurring off one recurring special time "
    + "jan feb mar apr may jun jul aug sep sept oct nov dec january february march april june "
    + "july august september october november december"
)

// The words that say what a cost was for, each once and without a plural's s.
fn telling_words(text: Str) -> List<Text> {
  var found = Set<Text>()
  for word in join_write_offs(split_words(text.lower_ascii().replace("write-", "write"))) {
    stem = if word.size > 3 { word.trim_suffix("s") } else { word[..] }
    if stem.size < 3 or stem.bytes.any(byte => byte.is_digit()) { continue }
    if not common_words.has(stem) { found.add(stem) }
  }

  found.into_list()
}

// Makes one word of "write off" or "write down", as a hyphen does of any word after "write".
fn join_write_offs(take words: List<Text>) -> List<Text> {
  var joined = List<Text>()
  for word in take words {
    if word is "off" | "offs" | "down" | "downs" and joined.last() == "write" {
      joined[joined.size - 1].add(word)
    } else {
      joined.push(word)
    }
  }

  joined
}

fn split_words(text: Str) -> List<Text> {
  separators = ascii_set_where(c => c is not 'a'..='z' | '0'..='9')
  plain = text_search.fold(without_signs(text))
  plain.split_in(separators).filter(word => not word.is_empty()).map(word => Text(word))
}

const zero_width_space: Char = '\u{200b}'

// Turns the punctuation, symbols and spaces of any alphabet into plain spaces.
fn without_signs(text: Str) -> Text {
  var plain = ""
  for char in text.chars {
    is_space = char.is_space() or char == zero_width_space
    plain.push_char(if is_space or unicode.is_punctuation_or_symbol(char) { ' ' } else { char })
  }

  plain
}

fn word_set(words: Str) -> Set<Text> { Set.of(words.words().list().map(word => Text(word))) }

expect name_key("Hale & Finch, L.L.P.") == name_key("HALE AND FINCH")
expect name_key("The Company") != name_key("Inc")

expect telling_words("One-time legal fees—Café leases, March 2025 (lease Q1)")
  == ["legal", "cafe", "lease"]
