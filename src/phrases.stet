// Small questions about a run of words, which all kinds of clause share.
part of directions

fn is_everyone(token: Token) -> Bool { token.key is "all" | "omnes" | "everyone" | "everybody" }

fn is_anyone(token: Token) -> Bool { token.key is "he" | "she" | "they" or is_everyone(token) }

fn is_pronoun(token: Token) -> Bool { token.key is "he" | "she" | "they" | "him" | "them" }

fn is_count(token: Token) -> Bool {
  token.number() is not none or token.key is "some" | "several" | "few"
}

fn starts_noun(token: Token) -> Bool {
  token.is_capitalized() or token.key is "the" | "a" | "an" | "his" | "her"
}

// "C" stands for center, unless it's the name of a role.
fn after_manner(names: Names, tokens: [Token]) -> [Token] {
  from tokens

  end = tokens.find_where(token => {
    if people.is_manner(token) { names.meaning([token]) is not none } else { token.key != "," }
  })

  tokens[end else tokens.size..]
}

fn is_all_manner(names: Names, tokens: [Token]) -> Bool { after_manner(names, tokens).is_empty() }

const time_words = words.set("""
  at once last after pause moment moments minute minutes seconds soon immediately
  """)

// Leaves out words such as "a moment later" and "wearily".
fn without_adverbs(tokens: [Token]) -> List<Token> {
  var kept = List<Token>()
  for token in tokens {
    if time_words.has(token.key) {
      while kept.last()?.key is some("a" | "few" | "short" | "long") { _ = kept.pop() }
    } else if not people.is_manner(token)
        and (token.is_capitalized() or not token.key.ends_with("ly")) {
      kept.push(token)
    }
  }

  kept
}

// Skips words that only say how or when, such as "already" and ", at last,".
fn after_adverbs(tokens: [Token]) -> [Token] {
  from tokens

  end = tokens.find_where(token => {
    token.key is not "," | "already" | "still" | "back" and not without_adverbs([token]).is_empty()
  })

  tokens[end else tokens.size..]
}

// The words after the last comma, "and" or the like.
fn last_phrase(tokens: [Token]) -> [Token] {
  tokens[tokens.find_last_where(clauses.is_joiner).map(at => at + 1) else 0..]
}

// The list of people that the words start with, as "Ann and Bob" in "suddenly Ann and Bob rise".
fn leading_list(names: Names, tokens: [Token]) -> people.Listing {
  from tokens

  people.read_list(names, after_manner(names, tokens))
}

// The people in a phrase that has nothing else, such as "suddenly Ann and Bob both".
fn only_people(names: Names, phrase: [Token]) -> List<Party>? {
  listing = leading_list(names, phrase)
  if listing.parties.is_empty() or not after_manner(names, listing.rest).is_empty() { return none }
  listing.parties
}
