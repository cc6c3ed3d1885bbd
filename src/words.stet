// Splits text into words and marks, in the same way for names, directions and dialogue.
import unicode

// A word or a punctuation mark. Tokens are compared by `key`, which ignores case.
pub data Token { text: Text, key: Text }

// Other punctuation, such as the underscores that stand for italics, is dropped.
table mark_key(mark: Char) -> Str? {
  '.' or ';' or '!' => "."
  ',' or ':' or '/' or '(' or ')' or '-' or '–' or '—' => ","
  '?'               => "?"
  '&'               => "and"
  else              => none
}

fn is_word_char(c: Char) -> Bool { not c.is_space() and not unicode.is_punctuation_or_symbol(c) }

// Whether a period after this word belongs to it, and so ends no sentence or label.
pub fn is_abbreviation(word: Str) -> Bool {
  word.lower_ascii() is "mr" | "mrs" | "ms" | "dr" | "st" | "mme" | "mlle" | "prof" | "rev" | "capt"
    | "sgt" | "lt" | "col" | "gen" | "maj" | "lieut" | "cpl" | "pvt" | "adm" | "insp" | "det"
    | "gov" | "fr"
}

// The period of "No." belongs to it too, if digits come `after` the period.
pub fn is_number_sign(word: Str, after: Str) -> Bool {
  word.equals_no_case_ascii("no") and after.trim_start().get(0) is some('0'..='9')
}

// The size of the word that the text starts with, including any apostrophe or hyphen inside it.
fn word_size(text: Str) -> Size {
  var size = 0
  for (at, c) in unicode.char_indices(text) {
    if is_word_char(c) {
      size = at + c.utf8_size()
    } else if size == 0 or size != at or c is not '\'' | '’' | '-' {
      break
    }
  }

  size
}

// Whether the text after a word makes it a possessive, as in "James' hat".
fn is_bare_possessive(word: Str, after: Str) -> Bool {
  word.bytes.last() is some('s' | 'S') and (after.starts_with("' ") or after.starts_with("’ "))
}

// "James'" gets the key of "James's", unless its mark may close a quotation.
pub fn split(text: Str) -> List<Token> {
  var tokens = List<Token>(), rest = text, has_quote = false
  loop {
    word = rest[..word_size(rest)]
    if word.is_empty() {
      c = rest.next_char() else return tokens
      if c is '\'' | '‘' { has_quote = true }
      if mark_key(c) is some(key) { tokens.push(Token { text: "{c}", key }) }
    } else {
      var token = Token { text: word, key: unicode.name_key(word).replace("’", "'") }
      rest = rest[word.size..]
      if not has_quote and is_bare_possessive(word, rest) {
        token = Token { text: "{word}'", key: "{token.key}'s" }
        _ = rest.next_char()
      }

      tokens.push(token)
      if rest.strip_prefix(".") is some(after)
          and (is_abbreviation(word) or is_number_sign(word, after)) {
        rest = after
      }
    }
  }
}

pub fn has_any(text: Str) -> Bool {
  text.chars.any(c => unicode.is_letter(c) or unicode.is_digit(c))
}

pub fn Token.is_word(self) -> Bool { has_any(@text) }

pub fn Token.is_capitalized(self) -> Bool { @text.char_list().any(c => unicode.is_upper(c)) }

pub fn Token.is_possessive(self) -> Bool { @key.ends_with("'s") }

// As in 2 or 2nd.
pub fn Token.is_numeric(self) -> Bool { @key.get(0) is some('0'..='9') }

const number_words: List<Text> =
  "one two three four five six seven eight nine ten eleven twelve".words().map(word => "{word}")

// The value of a number that's written as 3 or as three.
pub fn Token.number(self) -> Int? { @key.to_int() else number_words.find(@key).map(at => at + 1) }

pub fn phrase_key(tokens: [Token]) -> Text { tokens.map(token => token.key[..]).join(" ") }

pub fn set(list: Str) -> Set<Text> { Set.of(list.words().map(word => "{word}")) }

pub fn count(text: Str) -> Size { split(text).count(token => token.is_word()) }

expect count("") == 0 and count(" ... — !") == 0
expect count("'Tis o’er, good-night--sweet prince—adieu") == 6
expect phrase_key(split("_Exit_ Mrs. O’Neil & RENÉE; why?")) == "exit mrs o'neil and renée . why ?"
expect split("Two 14 2nd").map(token => token.number()) == [2, 14, none]

expect phrase_key(split("James' and Boss’ men sing 'Bells' twice"))
  == "james's and boss's men sing bells twice"
