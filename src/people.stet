// Finds the people in a direction: those that it lists, and any others that it names in passing.
import ./names { Names }
import ./script { Role }
import ./words { Token }

// One entry in a list of people.
pub type Party =
  | known(List<Role>)      // a role, or the whole of a group
  | some_of(List<Role>)    // "two Witches", when there are three
  | stranger(List<Token>)  // a name that's new

pub fn known_roles(parties: [Party]) -> List<Role> {
  parties.flat_map(party => if party is :known(roles) { roles } else { [] })
}

// Naming a group doesn't show that every one of its members is on stage.
pub fn individuals(parties: [Party]) -> List<Role> {
  parties.filter_map(party => if party is :known([role]) { some(role) } else { none })
}

pub fn are_known(parties: [Party]) -> Bool {
  not parties.is_empty() and parties.all(party => party is :known(_))
}

// `rest` is whatever follows the list.
pub data Listing { parties: List<Party>, rest: [Token] }

// A word that says how or where someone moves, and leaves no doubt that they do.
pub fn is_manner(token: Token) -> Bool { manner_words.has(token.key) }

const manner_words = words.set("""
  left right center centre stage upstage downstage upstairs downstairs above below l r c
  together severally separately again too also now both suddenly slowly quickly quietly silently
  hastily hurriedly angrily sadly reluctantly finally presently meanwhile later simultaneously
  """)

// These are never part of a new name, even in a direction that's all in capitals.
const function_words = words.set("""
  a an the and or but not of to from for with without by in into on at as out off through about
  then while when who except save followed all everyone everybody omnes others rest some several
  he she they it him her his them their someone somebody one perhaps maybe
  """)

fn could_be_name(token: Token) -> Bool {
  token.is_word() and not function_words.has(token.key) and not is_manner(token)
}

// The size of the run of capitalized words at the start, as in "Duke of York".
fn capitalized_size(tokens: [Token]) -> Size {
  var size = 0
  for at, token in tokens {
    if could_be_name(token) and (token.is_capitalized() or (size > 0 and token.is_numeric())) {
      size = at + 1
    } else if size == 0 or token.key != "of" {
      break
    }
  }

  size
}

// Tells "a torch" and "A Servant" from a role that's called A.
fn starts_with_article(tokens: [Token]) -> Bool {
  tokens[0].text == "a" or (tokens[0].text == "A" and capitalized_size(tokens[1..]) > 0)
}

// The tokens at the start that a known name could take up, along with any "the".
fn name_reach(names: Names, tokens: [Token]) -> [Token] {
  from tokens

  tokens.first_items(names.longest + if tokens.first()?.key == "the" { 1 } else { 0 })
}

// The longest run of words at the start that has a `meaning`, and its size.
fn longest_name(
  names: Names,
  tokens: [Token],
  meaning: fn([Token]) -> List<Role>?,
) -> (List<Role>, Size)? {
  for size in reverse 1..=name_reach(names, tokens).size {
    if size == 1 and starts_with_article(tokens) { break }
    if meaning(tokens[..size]) is some(roles) { return (roles, size) }
  }

  none
}

fn known_name(names: Names, tokens: [Token]) -> (List<Role>, Size)? {
  longest_name(names, tokens, name => names.meaning(name))
}

// Reads a name with no article or number in front of it.
fn read_name(names: Names, tokens: [Token]) -> (Party, Size)? {
  run = tokens[..capitalized_size(tokens)]

  // A known name has to be the whole run, since King Lear's Fool isn't the King, and nor is the
  // King of France. After "THE", capitals don't show where a name ends, but "OF" shows that it
  // goes on.
  run_end = if tokens.first()?.text is some("the" | "The") {
    1 + capitalized_size(tokens[1..])
  } else {
    run.size
  }

  if known_name(names, tokens) is some((roles, size)) and size >= run_end {
    runs_on = tokens.get(size)?.key == "of" and capitalized_size(tokens[size + 1..]) > 0
    if not runs_on { return (:known(roles), size) }
  }

  if (try run.last()).is_possessive() { return none }
  if names.family(run) is some(roles) { return (:some_of(roles), run.size) }
  (:stranger(run), run.size)
}

// Reads the name after an article or a number. A new one may have an adjective, as in "old
// Servant".
fn read_described(names: Names, tokens: [Token]) -> (Party, Size)? {
  if read_name(names, tokens) is some(found) { return found }
  if not could_be_name(try tokens.first()) or names.family(tokens[..1]) is not none { return none }
  (party, size) = try read_name(names, tokens[1..])
  if party is :stranger(_) { (party, size + 1) } else { none }
}

fn is_separator(token: Token) -> Bool { token.key is "," | "and" | "with" | "then" }

// Reads a name after a word such as "a" or "two". If `takes_nouns`, "a servant" is a name too.
fn read_counted(names: Names, count: Token, tokens: [Token], takes_nouns: Bool) -> (Party, Size)? {
  if read_described(names, tokens) is some((party, size)) {
    if party is :known(roles) and roles.size > 1 and count.number() != roles.size {
      return (:some_of(roles), size)
    }

    return (party, size)
  }

  noun = try tokens.first()
  if names.family([noun]) is some(roles) { return (:some_of(roles), 1) }
  stands_alone = tokens.size == 1 or is_separator(tokens[1])
  if takes_nouns and could_be_name(noun) and stands_alone { (:stranger([noun]), 1) } else { none }
}

// The silent crowds of which the words may mean only a part, as "two Guards" does.
pub fn partial_crowds(names: Names, tokens: [Token]) -> List<Party> {
  var crowds = List<Party>()
  for at, token in tokens {
    is_part = token.key is "some" | "several" | "other"
      or ((token.number() else 0) > 1 and tokens[..at].last()?.key != "the")
    if is_part and read_name(names, tokens[at + 1..]) is some((:known([role]), _)) {
      crowds.push(:known([role]))
    }
  }

  crowds
}

fn read_party(names: Names, tokens: [Token], takes_nouns: Bool) -> (Party, Size)? {
  whole = read_name(names, tokens)
  if whole is some((:known(_), _)) { return whole }

  first = try tokens.first()
  if first.key == "the" and tokens.get(1) is some(count) and count.number() is not none {
    return read_counted(names, count, tokens[2..], false).map(((party, size)) => (party, size + 2))
  }

  (party, size) = if first.key is "the" | "his" | "her" | "their" {
    try read_described(names, tokens[1..])
  } else if first.number() is not none
      or first.key is "a" | "an" | "another" | "some" | "several" | "other" {
    try read_counted(names, first, tokens[1..], takes_nouns)
  } else {
    return whole
  }

  (party, size + 1)
}

pub fn after_separators(tokens: [Token]) -> [Token] {
  var rest = tokens
  loop {
    if rest is [first, ..] and is_separator(first) {
      rest = rest[1..]
    } else if rest is [first, second, ..]
        and first.key is "followed" | "attended" | "accompanied"
        and second.key == "by" {
      rest = rest[2..]
    } else {
      return rest
    }
  }
}

// Reads the list at the start, such as "the King, two Lords and Ann, followed by Bob".
pub fn read_list(names: Names, tokens: [Token]) -> Listing {
  from tokens

  var listing = Listing { parties: [], rest: tokens }, next = tokens, takes_nouns = true
  while read_party(names, next, takes_nouns) is some((party, size)) {
    listing.parties.push(party)
    listing.rest = next[size..]
    next = after_separators(listing.rest)
    separators = listing.rest[..listing.rest.size - next.size]
    if separators.is_empty() { break }

    // What comes after "with" is as likely to be a torch.
    if separators.any(token => token.key == "with") { takes_nouns = false }
  }

  listing
}

pub fn leads_to_props(token: Token) -> Bool {
  token.key is "with" | "carrying" | "holding" | "bearing"
}

// Leaves out any new name that's in lower case and comes after "with" in `phrase`. A list can't
// always tell that by itself, since it may start after the "with".
pub fn without_props(parties: [Party], phrase: [Token]) -> List<Party> {
  carried = phrase[phrase.find_where(leads_to_props) else phrase.size..]
  parties.filter(party => {
    not (party is :stranger([noun]) and not noun.is_capitalized() and carried.has(noun))
  })
}

// Reads the list that follows a verb, as in "enters with Ann and a torch".
pub fn read_following(names: Names, after: [Token]) -> Listing {
  from after

  listing = read_list(names, after_separators(after))
  Listing { ..listing, parties: without_props(listing.parties, after) }
}

// Finds the new names that come after a list has broken off, as in ", reading, and Bob".
pub fn later_strangers(names: Names, tokens: [Token]) -> List<Party> {
  var strangers = List<Party>()
  for at in 0..tokens.size {
    next = after_separators(tokens[at..])
    if next.size == tokens.size - at { continue }
    if read_party(names, next, false) is some((party, _)) {
      if party is :stranger(_) { strangers.push_unique(party) }
    }
  }

  strangers
}

// One use of a name, from token `start` up to `end`.
pub data NameUse { roles: List<Role>, start: Size, end: Size, is_possessive: Bool }

// How readily words are taken for a name.
pub type Search =
  | strict  // What this finds is put on stage, or gets a warning.
  | loose   // What this finds is only a reason for doubt, so it can afford to find more.

fn without_possessive(name: [Token]) -> List<Token> {
  last = name.size - 1
  name[..last] + [Token { ..name[last], key: name[last].key.trim_suffix("'s") }]
}

// The owner in a possessive at the start, such as "Mrs Brown's", and its size.
fn known_owner(names: Names, tokens: [Token]) -> (List<Role>, Size)? {
  last = try name_reach(names, tokens).find_where(token => token.is_possessive())
  owner = without_possessive(tokens[..last + 1])
  (try (names.meaning(owner) else names.family(owner)), owner.size)
}

// Finds a known name, one word such as "Guard" for any of a group, or an owner if that's longer.
fn strict_use_at(names: Names, tokens: [Token], start: Size) -> NameUse? {
  rest = tokens[start..]
  plain = known_name(names, rest) else names.family(rest[..1]).map(family => (family, 1))
  owner = known_owner(names, rest)
  is_possessive = (owner?.1 else 0) > (plain?.1 else 0)
  (roles, size) = try (if is_possessive { owner } else { plain })
  NameUse { roles, start, end: start + size, is_possessive }
}

// A possessive stands for its owner, unless it's a name as it's written.
fn name_in(names: Names, written: [Token]) -> List<Token> {
  if names.meaning(written) is none { without_possessive(written) } else { written }
}

// Also finds several words for any of a group, as in "a Palace Guard", one of a silent crowd, as in
// "a Guard" for GUARDS, and an owner whose name has a possessive in it, as in "Ann's Father's hat".
fn loose_use_at(names: Names, tokens: [Token], start: Size) -> NameUse? {
  (roles, size) = try longest_name(names, tokens[start..], written => {
    name = name_in(names, written)
    names.meaning(name) else names.family(name) else names.crowd_of(name)
  })

  end = start + size
  NameUse { roles, start, end, is_possessive: tokens[end - 1].is_possessive() }
}

// Every use of a name, in order, whatever is said of it.
pub fn name_uses(names: Names, tokens: [Token], search: Search) -> List<NameUse> {
  var found = List<NameUse>()
  for at in 0..tokens.size {
    if at < (found.last()?.end else 0) { continue }
    next = match search {
      :strict => strict_use_at(names, tokens, at)
      :loose => loose_use_at(names, tokens, at)
    }

    found.push(next else continue)
  }

  found
}

// This is true of "the Guards" and "a Guard", even if just one guard is known.
pub fn NameUse.is_group(self, names: Names, tokens: [Token]) -> Bool {
  @roles.size > 1 or not names.is_given(name_in(names, tokens[@start..@end]))
}

// `seen` may be on stage. `spoken_of` are only named as in "a letter from Ann" or "Ann's hat".
pub data Named { seen: List<Role> = [], spoken_of: List<Role> = [] }

pub fn Named.all(self) -> List<Role> { @seen + @spoken_of }

// Whether a name that follows is only referred to. In "one of the Lords", it's more than that.
fn leads_to_reference(before: [Token]) -> Bool {
  if before.last_items(2) is [part, word] and word.key == "of" {
    return part.number() is none
      and part.key is not "some" | "several" | "few" | "rest" | "all" | "both"
  }

  before.last()?.key is some("from" | "for" | "about" | "to")
}

// Sorts everyone who is named by whether the words around their name could put them on stage.
pub fn named_in(names: Names, tokens: [Token]) -> Named {
  var named = Named {}
  for name in name_uses(names, tokens, :strict) {
    is_indirect = name.is_possessive or leads_to_reference(tokens[..name.start])
    nearby = tokens[max(name.start - 2, 0)..min(name.end + 1, tokens.size)]
    is_bodily = nearby.any(token => token.key is "body" | "bodies" | "corpse" | "ghost")
    edit roles = if is_indirect and not is_bodily { named.spoken_of } else { named.seen }
    for role in name.roles { roles.push_unique(role) }
  }

  named
}
