// Recognizes speaker labels and headings, a line at a time.
import unicode
import ./spans
import ./words { Token }

// The ways to write a label. Where a script has as many of two, the earlier is taken.
pub type Style =
  | colon       // ANN: Hello.
  | mixed_case  // Ann: Hello.
  | period      // ANN. Hello.
  | own_line    // ANN, with her speech below.

// `notes` is whatever is in brackets or parentheses after the name, as in `ANN (off): Hello.`
pub data Label { style: Style, name: Str, notes: Str, speech: Str }

fn is_connector(token: Token) -> Bool {
  token.key is "and" | "," | "of" | "the" | "de" | "van" | "von"
}

pub fn is_name(name: Str) -> Bool {
  tokens = words.split(name)
  tokens.any(token => token.is_capitalized())
    and tokens.all(token => token.is_capitalized() or token.is_numeric() or is_connector(token))
    and tokens.last() is some(last)
    and last.is_word()
}

// As in "and Bob: he's late" or "the KING: he's late", which can only be the next line of a speech.
pub fn Label.continues_a_sentence(self) -> Bool {
  first = words.split(@name).first() else return false
  first.key is "and" | "," | "of" or first.text == "the"
}

// This allows for names such as McDUFF and JUROR No. 8.
fn is_in_capitals(name: Str) -> Bool {
  words.split(name.replace(" No.", " NO.")).filter(token => token.is_capitalized()).all(token => {
    letters = token.text.char_list()
    letters.count(c => unicode.is_upper(c)) > letters.count(c => unicode.is_lower(c))
  })
}

// Tells "CAPT. HOOK: Go on" from "CAPT. Go on", where the abbreviation is the whole name.
fn is_period_in_name(word: Str, after: Str) -> Bool {
  if words.is_number_sign(word, after) { return true }
  next = after.words().first() else return false
  words.is_abbreviation(word)
    and next.size > 1
    and (is_in_capitals(next) or not is_in_capitals(word))
}

const name_ends = ascii_set(":([")

fn name_size(line: Str) -> Size {
  var word_start = 0
  for at, byte in line.bytes {
    if name_ends.has(byte) { return at }
    if byte == '.' and not is_period_in_name(line[word_start..at], line[at + 1..]) { return at }
    if byte is ' ' | '.' { word_start = at + 1 }
  }

  line.size
}

// A label's notes are only skipped here, so one may have brackets in it, as "(to [Bob])" has.
fn after_notes(text: Str) -> Str? {
  var rest = text
  while rest.get(0) is some('(' | '[') {
    rest = unicode.trim(try rest.cut(if rest[0] == '(' { ')' } else { ']' }).1)
  }

  rest
}

// Reads the start of a trimmed line as a label, in whichever style fits.
pub fn parse(line: Str) -> Label? {
  name = line[..name_size(line)]
  if not is_name(name) { return none }
  rest = try after_notes(line[name.size..])
  style: Style = match (rest.get(0), is_in_capitals(name)) {
    (some(':'), true) => :colon
    (some(':'), false) => :mixed_case
    (some('.'), true) => :period
    (none, true) => :own_line
    else => return none
  }

  // "O." and "I." are likelier to be dialogue.
  if style != :colon and name.trim() is "I" | "O" { return none }
  notes = line[name.size..line.size - rest.size]
  Label {
    style,
    name: name.trim(),
    notes,
    speech: if style == :own_line { rest } else { rest[1..] },
  }
}

const exclamations = words.set("""
  yes no oh ah well good right fine now so stop wait look listen come go please sorry thanks hello
  """)

// Whether the line starts as "Brig. Stone:" does, with a name that has an unknown abbreviation.
// "Yes. Listen:" is likelier to be dialogue.
pub fn has_unknown_abbreviation(line: Str) -> Bool {
  name = line[..line.find_in(name_ends) else return false]
  if name_size(line) == name.size or after_notes(line[name.size..])?.get(0) != ':' { return false }
  [first, second, ..] = words.split(name).filter(token => token.is_word()) else return false
  is_name(name.replace(".", " "))
    and (not exclamations.has(first.key) or second.number() is not none)
}

fn has_lower_case(text: Str) -> Bool { text.chars.any(c => unicode.is_lower(c)) }

// Whether the first of these lines that has any words is plainly what someone says.
fn starts_with_speech(lines: [Text]) -> Bool {
  line = lines.first_where(line => words.has_any(line)) else return false
  has_lower_case(line) and parse(unicode.trim(line))?.continues_a_sentence() != false
}

// A script keeps to one style, so that a line of dialogue such as "BOB." isn't taken for a label.
// A line such as "THE SUN IS UP" may be a lyric, so it only counts if a speech comes next.
pub fn usual_style(lines: [Str]) -> Style {
  spoken = spans.spoken_on(lines)
  var possible = List<Style>(), likely = List<Style>()
  for at, line in lines {
    if is_heading(line) { continue }
    style = parse(line)?.style else continue
    possible.push(style)
    if line.has(':') or has_lower_case(line) or starts_with_speech(spoken[at + 1..]) {
      likely.push(style)
    }
  }

  styles = if likely.is_empty() { possible } else { likely }
  Style.all.min_by(style => -styles.count(each => each == style)) else panic("there are styles")
}

const teen_words = words.set("thirteen fourteen fifteen sixteen seventeen eighteen nineteen")
const tens_words = words.set("twenty thirty forty fifty sixty seventy eighty ninety")

// As in 2, 2B, XIV, two or twenty-one.
fn is_numeral(token: Token) -> Bool {
  token.is_numeric()
    or token.number() is not none
    or teen_words.has(token.key)
    or tens_words.has(token.key.cut('-').0)
    or token.key.bytes.all(byte => byte is 'i' | 'v' | 'x' | 'l')
}

// A heading clears the stage, so dialogue such as "Act one part, then another" mustn't pass for
// one. Unless it's in capitals, it can only have a title if it `starts_paragraph`.
pub fn is_heading(line: Str, starts_paragraph: Bool = true) -> Bool {
  if line.trim_suffix(".") is "PROLOGUE" | "EPILOGUE" | "INTERVAL" | "INTERMISSION" | "CURTAIN"
      | "THE END" {
    return true
  }

  if line.starts_with("SCENE:") or line.starts_with("SCENE.") { return true }
  if line.first_bytes(3).lower_ascii() is not "act" | "sce" { return false }

  // In "SCENE TWENTY ONE", the number is two words.
  var tokens = words.split(line)
  if tokens is [_, first, second, ..]
      and tens_words.has(first.key)
      and second.number() is not none {
    _ = tokens.remove(2)
  }

  [keyword, number, ..] = tokens else return false
  if keyword.key is not "act" | "scene" or not is_numeral(number) { return false }
  next = tokens.get(2) else return keyword.is_capitalized()
  if tokens[2..].first_where(token => token.is_word())?.text == "Scene" {
    // "Act 1, Scene 2, a wood" is a heading, but in the middle of a speech it's likelier dialogue.
    title = tokens[2..].filter(token => token.is_word()).get(2) else return true
    return starts_paragraph or keyword.text == "ACT" or title.is_capitalized()
  }

  match keyword.text {
    "ACT" | "SCENE" => next.key is "." | "," | "scene"
    "Act" | "Scene" => starts_paragraph and next.text is "." | ":" | "-" | "–" | "—" | "("
    else => false
  }
}
