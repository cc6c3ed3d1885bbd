// Reads a company file, which has a line such as "Priya: plays Queen; at most 1" for each actor.
import unicode
import ./conditions { Limit, Member }
import ./names { Names }
import ./script { Role }
import ./words

pub data BadCompany { line: Size, reason: Text }

table Condition | keyword: Str {
  plays         | "plays"
  only          | "only"
  barred        | "never"
  at_most       | "at most"
}

// Returns which condition the text is, and what follows its keyword.
fn read_keyword(text: Str) -> (Condition, Text)? {
  written = unicode.words(text)
  for condition in Condition.all {
    size = condition.keyword.words().count()
    if written.first_items(size).join(" ").lower_ascii() == condition.keyword {
      return (condition, written[size..].join(" "))
    }
  }

  none
}

fn read_roles(known: Names, line: Size, list: Str) -> List<Role> {
  known.roles_listed(list) catch e { fail BadCompany { line, reason: e.reason } }
}

fn read_limit(line: Size, digits: Str) -> Limit {
  if digits.bytes.parse_size_clamped() is some(limit) and limit >= 1 { return limit }
  fail BadCompany { line, reason: "\"at most\" needs a number that's 1 or more, not {digits}" }
}

fn read_conditions(edit member: Member, known: Names, list: Str) {
  line = member.line
  var given = Set<Condition>()
  for entry in list.split(';') {
    text = unicode.trim(entry)
    if text.is_empty() { fail BadCompany { line, reason: "a condition is empty" } }
    (condition, rest) = read_keyword(text) else {
      reason = "unknown condition \"{text}\": expected plays, only, never or at most"
      fail BadCompany { line, reason }
    }

    if rest.is_empty() {
      fail BadCompany { line, reason: "\"{condition.keyword}\" is empty" }
    }

    if not given.add(condition) {
      fail BadCompany { line, reason: "\"{condition.keyword}\" is given twice" }
    }

    match condition {
      :plays => member.plays = read_roles(known, line, rest)
      :only => member.only = read_roles(known, line, rest)
      :barred => member.barred = read_roles(known, line, rest)
      :at_most => member.at_most = read_limit(line, rest)
    }
  }
}

// Returns any part of a name that belongs in a condition.
fn sign_of_condition(name: Str) -> Str? {
  phrase = " {words.phrase_key(words.split(name))} "
  for condition in Condition.all {
    if phrase.contains(" {condition.keyword} ") { return condition.keyword }
  }

  if name.has(';') { ";" } else { none }
}

fn read_member(known: Names, line: Size, text: Str) -> Member {
  (name, list) = text.cut(':')
  var member = Member { name: unicode.trim(name), line }
  if member.name.is_empty() {
    fail BadCompany { line, reason: "the actor's name is empty" }
  }

  if member.name.starts_with("+") {
    fail BadCompany { line, reason: "a name can't start with \"+\", which marks a new actor" }
  }

  if sign_of_condition(member.name) is some(sign) {
    fail BadCompany { line, reason: "a name can't contain \"{sign}\": a colon may be missing" }
  }

  if list is some(written) { read_conditions(edit member, known, written) }
  member
}

// `known` has the script's names.
pub fn read(text: Str, known: Names) -> List<Member> {
  with_line_feeds = text.trim_prefix("\u{feff}").replace("\r\n", "\n").replace("\r", "\n")
  var members = List<Member>(), line_of = Map<Text, Size>()
  for at, written in with_line_feeds.lines().map(line => unicode.trim(line)) {
    if written.is_empty() or written.starts_with("#") { continue }
    member = read_member(known, at + 1, written)
    first_line = line_of.get_or_insert(unicode.name_key(member.name), member.line)
    if first_line != member.line {
      fail BadCompany { line: member.line, reason: "{member.name} is already on line {first_line}" }
    }

    members.push(member)
  }

  members
}
