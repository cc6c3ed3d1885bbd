// Lines in capitals, in whole scripts: which are labels, and which are sung.
import server/scenarios { run_command }
import ./main { prints, with_tool }
import ./play { Play }

// What a song may have in it. The lyrics are between < and >.
table SongLine | text: Str {
  lyric        | "<The sun is up>"
  with_period  | "<The day is new.>"
  two_phrases  | "<Go home. Go home>"
  with_comma   | "<Hush, my love>"
  exclaimed    | "<Hooray for us!>"
  blank        | ""
  direction    | "[They dance]"
  wrapped      | "[They dance\nand dance\nand dance]."
  note         | "(softly)"
  interrupted  | "[A drum] <Boom boom> (loudly)"
  comment      | "# cut in rehearsal"
}

// Each song follows a speech, and the last has more lyrics than the script has labels.
fn musical(label: Str, songs: [List<SongLine>]) -> Text {
  speeches =
    songs.map(song => "[Enter Ann] {label} Listen.\n{song.map(line => line.text).join("\n")}")
  "{label} Hello.\n{speeches.join("\n")}\n{label} Again.\n{"<La la la>\n".repeat(songs.size + 3)}"
}

fn with_lyrics(script: Str, spell: fn(Str) -> Text) -> Text {
  script.split('<')
    .map(part => if part.cut('>') is (lyric, some(rest)) { spell(lyric) + rest } else { "{part}" })
    .join("")
}

test "a song is read the same in capitals as in lower case" (
  songs: List<List<SongLine>>,
  is_mixed: Bool,
) {
  script = musical(if is_mixed { "Ann:" } else { "ANN:" }, songs)
  sung = Play(with_lyrics(script, lyric => lyric.upper_ascii()))
  expect sung.roles == ["ANN"]
  expect sung == Play(with_lyrics(script, lyric => lyric.lower_ascii()))
}

test "lyrics in capitals are the singer's words" with scenarios {
  input = """
    [Enter Ann and Bob]
    ANN: Listen.
    THE SUN IS UP
    THE DAY IS NEW

    I AM GOING HOME
    AND SO ARE YOU
    [Exit Ann]
    BOB: Lovely.
    THE SUN IS DOWN
    THE DAY IS DONE
    [Enter Ann]
    ANN: Again!
    [Exeunt]
    """
  expected = """
    Role  From line  To line  Words since last  Appearance
    ANN           1        8                 -  on stage
    ANN          12       14                 9  on stage
    BOB           1       14                 -  on stage
    """
  with_tool(() => {
    expect run_command("roles -", input: input) == prints(expected)
  })
}

test "a lyric has no say in the style, whatever comes between it and the next label" {
  between = each(SongLine.all).text
  script = "ANN: Hi\n{"<La la la>\n{between}\n[Pause] ANN: Hi\n".repeat(3)}"
  expect Play(with_lyrics(script, lyric => lyric.upper_ascii())).roles == ["ANN"]
}

test "a name on its own line is a label, whatever comes between it and its speech" {
  between = each(SongLine.blank, :direction, :wrapped, :note, :comment).text
  (mark, lead) = each(("", ""), (".", ""), ("", "[Rising] "))
  speeches = ["ANN", "BOB"].map(name => "{name}{mark}\n{between}\n{lead}Hello there.")
  expect Play("Time: the present\n{speeches.join("\n")}").roles == ["ANN", "BOB"]
}

test "a script that's all in capitals keeps its style" {
  script = each("ANN\nHELLO!\nBOB\nWHO?", "ANN. HELLO!\nBOB. WHO?", "ANN: HELLO\nBOB: WHO?")
  expect Play(script).roles == ["ANN", "BOB"]
}

// This has its words from the limits in README.md.
test "lyrics in capitals among names on their own lines are roles, until they're reworded" {
  script = "ANN\nListen.\n~\nBOB\nLovely."
  expect Play(script.replace("~", "THE SUN IS UP")).roles.size == 3
  expect Play(script.replace("~", "The sun is up")).roles.size == 2
}
