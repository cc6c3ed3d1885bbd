// The roles in a script, and every name that stands for one or more of them.
import unicode
import ./labels
import ./layout { BadScript, Piece }
import ./plurals
import ./script { Role }
import ./words { Token }

pub type Names {
  pub readonly roles: List<Text> = [],
  printed: Map<Text, Role> = Map(),  // each role, under the key of its name in `roles`
  meanings: Map<Text, List<Role>> = Map(),
  families: Map<Text, List<Role>> = Map(),   // FIRST WITCH and SECOND WITCH are under "witch".
  defined: Set<Text> = Set(),                // the names that definitions give a meaning to
  listed_in: Map<Text, List<Text>> = Map(),  // the definitions that have each name as a member
  silent: Set<Role> = Set(),                 // the roles that are only known from an entrance
  namesakes: Map<Role, List<Role>> = Map(),  // the other roles that each silent one may be
  pub readonly longest: Size = 0,            // No name has more tokens than this.
}

// THE KING and King are the same name.
fn without_the(name: [Token]) -> [Token] {
  if name.size > 1 and name[0].key == "the" { name[1..] } else { name }
}

fn key_of(name: [Token]) -> Text { words.phrase_key(without_the(name)) }

pub fn Names.meaning(self, name: [Token]) -> List<Role>? { @meanings.get(key_of(name)) }

// What a name stands for outside the script. A role's own name means just that role, even if it's a
// crowd such as GUARDS that a FIRST GUARD has joined.
pub fn Names.roles_called(self, written: Str) -> List<Role>? {
  name = words.split(written)
  if @printed.get(key_of(name)) is some(role) { [role] } else { @meaning(name) }
}

pub data BadList { reason: Text }

// Reads names that are separated by commas. The roles are in order, and have no repeats.
pub fn Names.roles_listed(self, list: Str) -> List<Role> {
  if unicode.trim(list).is_empty() { fail BadList { reason: "the list of roles is empty" } }
  var found = Set<Role>()
  for entry in list.split(',') {
    name = unicode.trim(entry)
    if name.is_empty() { fail BadList { reason: "a comma needs a role on each side" } }
    roles = @roles_called(name) else fail BadList { reason: "the script has no role {name}" }
    found.extend(roles)
  }

  found.keys().sorted()
}

// The roles that a name such as Witch could be any one of: those that are numbered, or else those
// that a definition of WITCHES lists.
pub fn Names.family(self, name: [Token]) -> List<Role>? {
  key = key_of(name)
  if @families.get(key) is some(roles) { return roles }
  if @defined.is_empty() { return none }
  @meanings.get(try plurals.of(key).first_where(plural => @defined.has(plural)))
}

// The silent crowd that a name could be one of, as Guard could of GUARDS.
pub fn Names.crowd_of(self, name: [Token]) -> List<Role>? {
  role = try plurals.of(key_of(name)).filter_map(plural => @printed.get(plural)).first()
  if @silent.has(role) { [role] } else { none }
}

// Whether it's a role's own name or one that's defined, and so not just what its kind is called.
pub fn Names.is_given(self, name: [Token]) -> Bool {
  @printed.has(key_of(name)) or @defined.has(key_of(name))
}

// The roles that a name could be short for, as Brown could for MR BROWN.
fn Names.with_longer_name(self, name: [Token]) -> List<Role> {
  short = " {key_of(name)} "
  @meanings.filter_map((key, roles) => {
    if roles is [role] and " {key} ".contains(short) { some(role) } else { none }
  })
}

// Adds roles to a group, and to every definition that lists the group.
fn Names.widen(edit self, key: Str, roles: [Role]) {
  edit members = @meanings.get_or_insert(key, [])
  old_size = members.size
  for role in roles { members.push_unique(role) }
  if members.size == old_size { return }
  for outer in copy (@listed_in.get(key) else []) { @widen(outer, roles) }
}

// A numbered name joins its family, whether it's from a label, a definition or an entrance.
fn Names.define(edit self, name: [Token], roles: [Role]) {
  @meanings[key_of(name)] = roles
  @longest = max(@longest, name.size)
  key = family_key(name) else return
  for role in roles { @families.get_or_insert(key, []).push_unique(role) }
  for group in plurals.group_names(key) {
    if not @defined.has(group) { @widen(group, roles) }
  }
}

// Returns what the name stands for, which is a new role if it's unknown.
fn Names.find_or_add(edit self, name: [Token]) -> List<Role> {
  if @meaning(name) is some(roles) { return roles }
  role = @roles.size
  @roles.push(unicode.upper(name.map(token => token.text[..]).join(" ")))
  @printed[key_of(words.split(@roles[role]))] = role
  @define(name, [role])
  [role]
}

// Adds a role that has no label. A "Duke of York" may be one, or may be whoever is labeled YORK,
// and so may "York" if the label is DUKE OF YORK. Such namesakes are kept, to be counted as present
// whenever he enters. `contained` has the roles whose names are within this one.
pub fn Names.add_silent(edit self, name: [Token], contained: [Role]) -> List<Role> {
  namesakes = contained + @with_longer_name(name)
  roles = @find_or_add(name)

  // A silent Second Guard may be whoever is labeled GUARD 2, but not the silent First Guard.
  family: List<Role> = if family_key(name) is some(key) { @families.get(key) else [] } else { [] }
  others = namesakes.filter(role => not (family.has(role) and @silent.has(role)))
  for role in roles { @namesakes.get_or_insert(role, []).extend(others) }
  @silent.extend(roles)
  roles
}

// The roles that these may also be, such as Ann for "Queen Ann".
pub fn Names.namesakes_of(self, roles: [Role]) -> List<Role> {
  Set.of(roles).keys().flat_map(role => @namesakes.get(role) else [])
}

// Splits a list such as "ANN, BOB and CY".
fn listed_names(list: [Token]) -> List<List<Token>> {
  var listed = List<List<Token>>()
  for name in list.split_where(token => token.key is "," | "and") {
    if not name.is_empty() { listed.push(name) }
  }

  listed
}

// The name in a label such as VOICE OF ANN or ANN'S VOICE.
pub fn voice_owner(label: Str) -> Text? {
  upper = unicode.upper(label).replace("’", "'")
  owner = try (upper.trim_prefix("THE ").strip_prefix("VOICE OF ")
    else upper.strip_suffix("'S VOICE")
    else upper.strip_suffix("' VOICE"))
  owner
}

// ALL and BOTH stand for people who are already there, so they name nobody.
fn speaker_names(label: Str) -> List<List<Token>> {
  listed_names(words.split(voice_owner(label) else "{label}"))
    .filter(name => key_of(name) is not "all" | "both" | "everyone" | "omnes")
}

// The roles that a label names.
pub fn Names.speakers(self, label: Str) -> List<Role> {
  var speakers = List<Role>()
  for roles in speaker_names(label).filter_map(name => @meaning(name)) {
    for role in roles { speakers.push_unique(role) }
  }

  speakers
}

const ordinal_words = words.set("""
  first second third fourth fifth sixth seventh eighth ninth tenth eleventh twelfth thirteenth
  fourteenth fifteenth sixteenth seventeenth eighteenth nineteenth twentieth
  """)

fn is_ordinal(token: Token) -> Bool { token.is_numeric() or ordinal_words.has(token.key) }

// This is "witch" for FIRST WITCH, 1 WITCH, WITCH 1 or WITCH NO 1.
fn family_key(full_name: [Token]) -> Text? {
  name = without_the(full_name)
  if name.size < 2 { return none }
  if is_ordinal(name[0]) { return key_of(name[1..]) }
  number = name[name.size - 1]
  if number.number() is none { return none }
  has_sign = words.is_number_sign(name[name.size - 2].key, number.key)
  noun = name[..name.size - if has_sign { 2 } else { 1 }]
  if noun.is_empty() { none } else { key_of(noun) }
}

// A direction such as [LOVERS = Hermia, Lysander].
data Definition { line: Size, name: Text, members: List<List<Token>> }

fn is_enter_or_exit(token: Token) -> Bool {
  token.key.trim_prefix("re-").trim_prefix("re") is "enter" | "enters" | "entered" | "entering"
    | "exit" | "exits" | "exited" | "exiting" | "exeunt"
}

// An ordinary direction may have an equals sign too, as in [Ann writes x = 2]. In capitals, only
// its verb can tell it from a name.
pub fn is_definition(direction: Str) -> Bool {
  (name, some(_)) = direction.cut('=') else return false
  if words.split(name).any(is_enter_or_exit) { return false }
  words.count(name) <= 1 or labels.is_name(name)
}

fn definition_in(piece: Piece) -> Definition? {
  :direction(text) = piece.content else return none
  if not is_definition(text) { return none }
  (name, members) = text.cut('=')
  Definition {
    line: piece.line,
    name: name.trim(),
    members: listed_names(words.split(try members)),
  }
}

fn Names.add_definition(edit self, definition: Definition) {
  name = words.split(definition.name)
  if name.is_empty() or definition.members.is_empty() {
    fail BadScript { line: definition.line, reason: "= needs a name on each side" }
  }

  var roles = Set<Role>()
  for member in definition.members { roles.extend(@find_or_add(member)) }
  if @meaning(name) is not none {
    fail BadScript {
      line: definition.line,
      reason: "{definition.name} is already used in a definition",
    }
  }

  for member in definition.members {
    @listed_in.get_or_insert(key_of(member), []).push(key_of(name))
  }

  @define(name, roles.keys())
}

// Collects the names in labels and definitions. Silent roles are added later, as they enter.
pub fn Names.new(pieces: [Piece]) -> Names {
  speakers =
    pieces.flat_map(piece => if piece.content is :label(label) { speaker_names(label) } else { [] })
  definitions = pieces.filter_map(piece => definition_in(piece))
  defined = Set.of(definitions.map(definition => key_of(words.split(definition.name))))
  nouns = Set.of(speakers.filter_map(name => family_key(name)))
  groups = Set.of(nouns.keys().flat_map(noun => plurals.group_names(noun)))

  var names = Names { defined }
  for name in speakers {
    if not defined.has(key_of(name)) and not groups.has(key_of(name)) {
      _ = names.find_or_add(name)
    }
  }

  for definition in definitions { names.add_definition(definition) }
  names
}
