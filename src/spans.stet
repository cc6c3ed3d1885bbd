// Tells what's spoken from what's in brackets or parentheses.

// A stretch of one line. A direction may run on to later lines, but a note has to be closed on the
// same line and before any direction, or else it's spoken.
pub type Span = spoken(Str) | note(Str) | direction(Str, is_closed: Bool)

const openers = ascii_set("([")
const note_ends = ascii_set(")[")

fn cut_direction(text: Str) -> (Span, Str) {
  (inside, after) = text.cut(']')
  (:direction(inside, after is not none), after else "")
}

// Returns the first span, and the text after it. `in_direction` is for a line that starts inside an
// earlier line's brackets.
pub fn cut_first(text: Str, in_direction: Bool = false) -> (Span, Str) {
  if in_direction { return cut_direction(text) }
  if text.strip_prefix("[") is some(inside) { return cut_direction(inside) }

  var end = text.find_in(openers) else text.size
  if text.get(end) == '(' {
    close = end + (text[end..].find_in(note_ends) else text.size - end)
    if text.get(close) != ')' {
      end = close
    } else if end == 0 {
      return (:note(text[1..close]), text[close + 1..])
    }
  }

  (:spoken(text[..end]), text[end..])
}

// What's spoken on each of these lines.
pub fn spoken_on(lines: [Str]) -> List<Text> {
  var kept = List<Text>(), in_direction = false
  for line in lines {
    var spoken = "", rest = line
    while not rest.is_empty() {
      (span, after) = cut_first(rest, in_direction)
      if span is :spoken(text) { spoken.add(text) }
      in_direction = span is :direction(_, false)
      rest = after
    }

    kept.push(spoken)
  }

  kept
}
