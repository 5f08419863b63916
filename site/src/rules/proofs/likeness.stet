part of likeness

// What a profile has gathered from a claim's entries answers each part of the rule.
proof fn parts_follow_rule(profile: Profile, line: Line) {
  spec (title, cited, entry) = (profile.title, profile.cited, line.entry)
  spec in_common = line.words.count(word => profile.words.has(word))
  claim is_similar(entry, title, cited)
    == (in_common >= 2
      or (line.vendor is some(vendor) and profile.vendors.has(vendor))
      or (line.account is some(key)
        and profile.sizes.get(key) is some(amounts)
        and (in_common >= 1 or has_near(amounts, entry)))
      or line.topics.any(topic => profile.topics.has(topic)))

  prove in_common == telling_words(entry.memo).count(word => is_claims_word(word, title, cited))
  prove (line.vendor is some(vendor) and profile.vendors.has(vendor))
    == any it in cited { is_same_name(it.vendor, entry.vendor) }
  sizes_follow_rule(profile.sizes, cited, line)
  topics_follow_rule(profile, title, cited, line)
  prove line.topics.any(topic => profile.topics.has(topic))
    == shares_topic(telling_words(entry.memo), title, cited)
  prove (any it in cited {
    is_same_name(it.account, entry.account) and (in_common >= 1 or is_within_double(it, entry))
  })
    == (line.account is some(key)
      and profile.sizes.get(key) is some(amounts)
      and (in_common >= 1 or has_near(amounts, entry)))
}

spec fn has_near(amounts: [Money], entry: Entry) -> Bool {
  any size in amounts {
    size <= entry.amount.abs() * 2 and entry.amount.abs() <= size * 2
  }
}

proof fn sizes_follow_rule(sizes: Map<Text, List<Money>>, cited: [Entry], line: Line) {
  spec entry = line.entry

  require are_sizes_of(sizes, cited)

  claim (line.account is some(key) and sizes.has(key))
    == any it in cited { is_same_name(it.account, entry.account) }
  claim (line.account is some(key) and sizes.get(key) is some(amounts) and has_near(amounts, entry))
    == any it in cited {
      is_same_name(it.account, entry.account) and is_within_double(it, entry)
    }

  if line.account is some(key) and sizes.get(key) is some(amounts) {
    prove any it in cited {
      name_key(it.account) == key and it.amount.abs() == amounts[0]
    }

    if amounts.first_where(
      size => size <= entry.amount.abs() * 2 and entry.amount.abs() <= size * 2
    ) is some(size) {
      prove any it in cited { name_key(it.account) == key and it.amount.abs() == size }
    } else {
      prove every it in cited {
        if name_key(it.account) == key {
          amounts.has(it.amount.abs()) and not is_within_double(it, entry)
        }
      }
    }
  }
}

proof fn topics_follow_rule(profile: Profile, title: Str, cited: [Entry], line: Line) {
  require every word: Text {
    profile.words.has(word) == is_claims_word(word, title, cited)
  }

  require are_topics_of(profile.topics, profile.words.keys())
  claim line.topics.any(topic => profile.topics.has(topic))
    == shares_topic(line.words, title, cited)

  prove every topic in Topic.all {
    profile.topics.has(topic) == is_claims_topic(topic, title, cited)
  } by {
    if profile.words.keys().first_where(word => is_word_for(word, topic)) is some(word) {
      prove is_word_for(word, topic) and is_claims_word(word, title, cited)
    } else {
      prove every word: Text { not (is_word_for(word, topic) and profile.words.has(word)) }
    }
  }

  prove every topic in line.topics { Topic.all.has(topic) }

  if line.topics.first_where(topic => profile.topics.has(topic)) is some(shared) {
    prove Topic.all.has(shared) and is_claims_topic(shared, title, cited)
    prove any word in line.words { is_word_for(word, shared) }
    prove shares_topic(line.words, title, cited)
  }
}

// What's similar to one cited entry stays so, whatever else is cited.
pub proof fn similar_to_more(entry: Entry, title: Str, one: Entry, cited: [Entry]) {
  require cited.has(one) and is_similar(entry, title, [one])

  claim is_similar(entry, title, cited)

  prove telling_words(entry.memo).count(word => is_claims_word(word, title, [one]))
    <= telling_words(entry.memo).count(word => is_claims_word(word, title, cited))
}
