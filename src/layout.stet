// Cuts a script's text into headings, labels, dialogue and directions, without yet asking who
// anyone is.
import unicode
import ./labels { Label, Style }
import ./spans
import ./words

pub type Content =
  | heading(Text)
  | label(Text)
  | dialogue(words: Size)
  | direction(Text)  // in brackets
  | title(Text)  // the words of a heading that has no brackets
  | note(Text)  // in parentheses
  | label_lookalike(Text)  // This dialogue starts like a label, but only if this is a known role.
  | unreadable_label  // This dialogue looks like a label whoever it names, as "Brig. Stone:" does.
  | direction_lookalike  // This dialogue reads like an entrance or an exit.
  | open_parenthesis  // It isn't closed on its line, so it's read as dialogue.

pub data Piece { line: Size, content: Content }
pub data BadScript { line: Size, reason: Text }

type OpenDirection { line: Size, text: Text }

type Cutter {
  style: Style,
  pieces: List<Piece> = [],
  line: Size = 0,
  open: OpenDirection? = none,
  follows_capitals: Bool = false,  // The latest sentence is all in capitals so far.
}

fn Cutter.add(edit self, take content: Content) { @pieces.push(Piece { line: @line, content }) }

const sentence_ends = ascii_set(".!?")

// In "JUROR NO. 8", the period ends no sentence.
fn last_sentence(text: Str) -> Str {
  match text.split_in(sentence_ends).list() {
    [.., name, number] if words.is_number_sign(name.words().last() else "", number) => name
    [.., last] => last
    [] => text
  }
}

// Notices a label that doesn't start its line, or that's parted from its colon by a wrapped note.
fn Cutter.look_for_labels(edit self, text: Str) {
  for at, part in text.split(':').list() {
    if at > 0 and @follows_capitals { @add(:unreadable_label) }
    sentence = last_sentence(part).trim()
    if not part.is_blank() {
      @follows_capitals = sentence.size > 1 and is_all_capitals(sentence)
    }
  }
}

fn Cutter.add_dialogue(edit self, text: Str) {
  if text.has('(') { @add(:open_parenthesis) }
  @look_for_labels(text)
  count = words.count(text)
  if count > 0 { @add(:dialogue(count)) }
}

fn OpenDirection.never_closed(self) -> BadScript {
  BadScript { line: @line, reason: "this [ is never closed" }
}

// Adds one line's share of a direction.
fn Cutter.extend_direction(edit self, text: Str, is_closed: Bool) {
  var open = @open.take() else panic("a direction is open")
  if text.has('[') { fail open.never_closed() }
  open.text.add(" {text}")
  if not is_closed {
    @open = open
    return
  }

  direction = unicode.words(open.text).join(" ")
  if labels.is_heading(direction) {
    @pieces.push(Piece { line: open.line, content: :heading(direction) })
  }

  @pieces.push(Piece { line: open.line, content: :direction(direction) })
}

// Adds the first span of the text, and returns the rest.
fn Cutter.add_span(edit self, text: Str, in_direction: Bool = false) -> Str {
  from text

  (span, rest) = spans.cut_first(text, in_direction)
  match span {
    :spoken(inside) | :note(inside) if inside.has(']') => fail BadScript {
      line: @line,
      reason: "this ] has no [ before it",
    }
    :spoken(dialogue) => @add_dialogue(dialogue)
    :note(note) => @add(:note(note))
    :direction(inside, is_closed) => {
      if not in_direction { @open = OpenDirection { line: @line, text: "" } }
      @extend_direction(inside, is_closed)
      return unicode.trim(rest)
    }
  }

  rest
}

// Adds text in which dialogue, notes and directions alternate.
fn Cutter.add_speech(edit self, text: Str) {
  var rest = text
  while not rest.is_empty() { rest = @add_span(rest) }
}

fn is_all_capitals(text: Str) -> Bool {
  text == unicode.upper(text) and text != unicode.lower(text)
}

// As in "Enter Bob" or "Bob enters".
fn is_like_direction(text: Str) -> Bool {
  tokens = words.split(text).filter(token => token.is_word())
  first = tokens.first() else return false
  first.is_capitalized()
    and (first.key is "enter" | "re-enter" | "exit" | "exits" | "exeunt"
      or tokens.last()?.key is some("enters" | "re-enters" | "exits"))
}

// What a line of dialogue may have been meant as. `parsed` is any label that it starts with, which
// wasn't taken because it has another style or continues a sentence.
fn doubt_about(line: Str, parsed: Label?) -> Content? {
  opening = line.cut('[').0
  like_direction = is_like_direction(opening.cut('(').0)
  like_any_label = (opening.cut(':') is (name, some(_)) and is_all_capitals(name))
    or labels.has_unknown_abbreviation(line)
    or (parsed?.style == :colon and not like_direction)
  if like_any_label { return :unreadable_label }
  if like_direction { return :direction_lookalike }
  if parsed is some(label) { return :label_lookalike(label.name) }

  // BOB, aside: Hello.
  if not line.has(':') { return none }
  first = try line.words().first()
  if is_all_capitals(first) { :label_lookalike(first) } else { none }
}

fn Cutter.add_line(edit self, line: Str, starts_paragraph: Bool) {
  var rest = if @open is none { line } else { @add_span(line, in_direction: true) }
  while rest.starts_with("[") { rest = @add_span(rest) }

  opening = rest.cut('[').0
  parsed = labels.parse(rest)
  if labels.is_heading(opening.trim(), starts_paragraph) {
    @add(:heading(opening.trim()))
    @add(:title(opening.trim()))
    rest = rest[opening.size..]
  } else if parsed is some(label)
      and (label.style == @style or label.style == :colon)
      and not label.continues_a_sentence() {
    @add(:label(label.name))
    @follows_capitals = false
    @add_speech(label.notes)
    rest = label.speech
  } else if doubt_about(rest, parsed) is some(doubt) {
    @add(doubt)
  }

  @add_speech(rest)
}

fn is_comment(line: Str) -> Bool { line == "#" or line.starts_with("# ") }

pub fn cut(text: Str) -> List<Piece> {
  with_line_feeds = text.replace("\r\n", "\n").replace("\r", "\n")
  lines = with_line_feeds.lines().map(line => unicode.trim(line))
  var cutter = Cutter { style: labels.usual_style(lines.filter(line => not is_comment(line))) }
  for at, line in lines {
    cutter.line = at + 1
    if not is_comment(line) { cutter.add_line(line, at == 0 or lines[at - 1].is_empty()) }
  }

  if cutter.open is some(open) { fail open.never_closed() }
  cutter.pieces
}
