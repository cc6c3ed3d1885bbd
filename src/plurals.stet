// The plurals that a noun may have. Its spelling can't tell Romans from Watchmen, or Chiefs from
// Thieves, so every form that fits is given. Nouns are in lower case.

const endings: List<(Text, Text)> = [
  ("man", "men"),
  ("child", "children"),
  ("mouse", "mice"),
  ("f", "ves"),
  ("fe", "ves"),
  ("y", "ies"),
  ("s", "ses"),
  ("x", "xes"),
  ("z", "zes"),
  ("ch", "ches"),
  ("sh", "shes"),
  ("o", "oes"),
]

fn of_last_word(noun: Str) -> List<Text> {
  var forms =
    endings.filter_map(((one, many)) => noun.strip_suffix(one).map(stem => "{stem}{many}"))
  if not noun.ends_with("s") { forms.push("{noun}s") }
  forms
}

const word_breaks = ascii_set(" -")

// The first word may be the one that changes, as in "men-at-arms" and "maids of honor".
pub fn of(noun: Str) -> List<Text> {
  end = noun.find_in(word_breaks) else return of_last_word(noun)
  of_last_word(noun) + of_last_word(noun[..end]).map(first => "{first}{noun[end..]}")
}

// What the numbered roles with this noun are called together.
pub fn group_names(noun: Str) -> List<Text> {
  var forms = of(noun)
  for ending in ["s", "es"] { forms.push_unique("{noun}{ending}") }
  forms
}
