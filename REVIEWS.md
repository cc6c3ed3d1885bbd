# Reviews

Bugs 1, 2 and 3 of the first review, and 1 and 6 of the second, have been fixed. The rest are open.

## 2027-01-08, of commit 622d96e

Tried, in the built program: about 150 wordings of exits, entrances and voices; the label styles,
titles and accents; joined files, and its own output as a script; odd `--gap` and `--cut` values; and
most of the limits in README.md. 4,000 scripts of random directions gave no panic. 1,200 small plays
with a company, most with a cut, matched a search of every casting, refusals included. 300 roles
with 60 actors took 2 s, and 927 with 200 took 16 s. Every bug below is in reading the script.

### Bugs, worst first

**1. A member who is left behind goes off with the group, and is doubled with someone he meets.**

    [Enter First Guard and Second Guard]
    FIRST GUARD: All quiet.
    SECOND GUARD: Then I am off.
    [The Guards go out, leaving the First Guard on watch]
    [Enter Ann]
    ANN: Let me pass.
    [Exeunt]

FIRST GUARD is there at line 6, so this needs him and ANN on different actors. NOTES.md makes an exit
unclear "if someone who may be among the leavers stays". But `cast --gap 0` gives both to actor 1,
`lines` shows Ann alone, and `check` says "No warnings". He's also taken off with no warning by
`[Exeunt Guards, First Guard remaining]`, `[Exeunt Guards, leaving a Guard on watch]`,
`[Exeunt the Guards apart from the First Guard]` (or "other than", "without" or "excepting") and
`[The Guards go out while the First Guard keeps watch]`.

**2. A role is lost if "offstage" or "unseen" is set off from the rest of its direction.**

    [Enter Ann]
    ANN: Who is there?
    [Offstage, Bob's voice is heard]
    Only the wind.
    [Exit Ann]
    [Enter Bob]
    BOB: Anyone home?
    [Exit Bob]

Bob is heard while Ann is on, so they can't be doubled, and `[Bob's voice is heard offstage]` gets
that right. Here `pairs --gap 0` says that they can, and `check` says "No warnings". The same goes
for `[From offstage, Bob's voice is heard]`, `[We hear Bob singing, offstage]` and
`[Bob's voice (offstage)]`. It also loses someone who is on stage, as in
`[Behind the curtain stands Bob, unseen]`, which counts Bob without its last word. Each time,
`lines` marks Ann's own line 4 as "(off)" too.

**3. In the `Ann:` style, a label such as `Col. Pickering:` is read as the last speaker's words.**

    [Enter Ann]
    Ann: Hi.
    [Enter Col. Pickering]
    Col. Pickering: Good morning to you.
    [Exit]
    [Enter Cy]
    Cy: Hi
    [Exeunt]

The label is in the script's own style, so line 4 and the exit are the colonel's, and Ann meets Cy.
At the least it needs the warning that `COL. PICKERING:` gets. But line 4 and the exit go to ANN,
`pairs --gap 0` doubles ANN with CY, and `check` says "No warnings". Without line 3, he's in no
report at all. `Gen. Smith:` is lost too, though `Capt. Hook:` works. And
`[Enter Gen. Smith and Gen. Jones]` makes a single role, GEN, for two people who are on together.

**4. An exit that's broken off counts as clear if a name comes before the stop.**

    [Enter Ann and Bob]
    ANN: Goodbye.
    [Ann and Bob go out, and Bob stops at the door]
    [Enter Cy]
    CY: Still here?
    [Exeunt]

By NOTES.md, an exit is unclear "if its sentence goes on to say that the leaver stops", so Bob is
still present and meets Cy. But `pairs --gap 0` doubles them, and `check` says "No warnings". Bob is
also taken off if it ends in ", then Bob turns back" or ", Bob lingering at the door". So he is by
`[Bob goes out, then sees Ann and stops]`, where the only warning is about Ann.

**5. A prop gets an actor.** With `[Enter Bob, a book and a candle in hand]` and `BOB: Cold.`, one
actor is enough, by rule 7 in NOTES.md. `cast` asks for two, BOB and BOOK, with no warning.
`[Enter Bob, a sword and a shield in his hands]` casts SWORD.

**6. "Mr. and Mrs. Smith" are three people.** With `[Enter Mr. and Mrs. Smith]` and a speech each by
`MR. SMITH:` and `MRS. SMITH:`, two actors are enough. `cast` asks for a third, to play MR. `check`
only says that MR SMITH's entrance is unclear, and `[Exeunt Mr. and Mrs. Smith]` leaves him on.

**7. A byte order mark in the middle of a script is read as a letter.** Joining acts that were each
saved with one puts it there. It should be ignored, as it is on line 1. But U+FEFF before `ACT II`
turns the heading into the last speaker's words, and before `BOB:` it makes a second role that looks
just like BOB, and needs its own actor.

### For the owner to decide

These are known limits or look deliberate, but could hurt. None gets a warning unless it says so.

- **Some cut words still count toward the gap.** With Ann, Bob and Di on stage and Ann and Bob cut,
  their ten words as `BOTH:` stay. `cast --gap 10` then doubles two other roles "with 11 words", when
  only one will be spoken. `ALL (off):` always stays too. The other way round, `ALL and ANN:` goes
  when Ann is cut, which can cost a doubling.
- **Someone on stage is missed,** and so may be doubled, after `[He steps in]`, `[Brown sits]` for
  MR BROWN, `[Everyone is asleep on stage]`, `[Exit Cy. He is soon with us again]`,
  `[Exeunt. She is left alone]`, `[Bob goes out. He stops at the door]`,
  `[BOB COMES IN AND WRITES E = MC2]` and `SCENE 2. The death of Bob`. So is a lover who hasn't
  entered before `[Exeunt the Lovers]`. `[All but Ann are on stage]` brings on only Ann, with a
  warning about her. Should `check` point to these?
- **The wrong person leaves** in `[The boy bows.] [Exit.]` and `[Boy. Exit.]`.
- **The company can be too small.** Nobody is cast for the newcomer in `[Enter Bob and his wife]`,
  `[Enter Bob leading a Boy]` or `SCENE 2. Enter a Servant`, or for a lone `Dora:` among labels in
  capitals. `[Enter three Guards]` casts only the numbered ones, with a warning about their entrance.
- **Or too large.** `[Enter Bob, a lawyer]` and `[Enter Ann, Queen of Spain]` each add a role. So do
  the labels `ALL THREE:` and `ALL BUT ANN:`, with "speaks without entering".
- **A character called PROLOGUE,** labeled on a line of its own, is read as a heading and clears the
  stage in mid-scene. `check` does warn.

## 2027-01-08, second review, of commit 229d269

The code is as it was for the review above, so its bugs are still open and aren't repeated. Tried,
in the built program: labels with notes in all four styles, wrapped lines and lyrics; numbered roles
and their plurals; directions about things and not people; 15 odd company files; pipes, links, a
file cut short and a full disk; and a direction of 20,000 words. 400 plays of up to 120 roles were
built from a known casting, and cast with and without a company. None took over 8 s, and every answer
larger than the known one said that the search was cut short. There was no panic. Every bug below is
in reading the script. In the first five, `check` says "No warnings" while two roles that meet are
doubled.

### Bugs, worst first

**1. A numbered role is left out of its group if it's past the tenth, or has an irregular plural.**

    [Enter Tenth Juror and Eleventh Juror]
    TENTH JUROR: Guilty.
    ELEVENTH JUROR: Not guilty.
    [Exeunt]
    [Enter Judge and the Jurors]
    JUDGE: Sit down.
    [Exeunt]

By NOTES.md "a numbered name is in its group", so both jurors meet the judge, and it takes three
actors. `cast --gap 0` asks for two, and gives one of them ELEVENTH JUROR and JUDGE. With all twelve
jurors, `--cut Jurors` leaves the last two in, and `Tom: never Jurors; at most 1` gives Tom ELEVENTH
JUROR, against rule 9.

With `FIRST ROMAN` and `SECOND ROMAN` in that script, `[Enter Ann and the Romans]` brings on neither.
It adds a role ROMANS, and FIRST ROMAN is doubled with ANN. So it goes for Germans, Humans, Monarchs,
Heroes, Elves, Dwarves, Wolves, Mice, Men-at-Arms, Ladies-in-Waiting and Maids of Honor.

**2. A label is lost if its note runs on to the next line, in every style but `ANN:`.**

    [Enter Ann and Bob]
    ANN. Good night.
    BOB [crossing to the door and
    opening it]. Good night.
    [Exit]
    [Enter Cy]
    CY. Still up?
    [Exeunt]

The speech and the exit are Bob's, so Ann meets Cy. That's how it's read with lines 3 and 4 joined.
As it stands they go to ANN, and `cast --gap 0` doubles her with CY. At the least it needs the warning
that the `ANN:` style gets. A role whose only label is like this, such as a voice, is in no report.
`BOB, aside.`, `Bob, aside:` and `Bob to Ann:` are lost in the same way, each in its own style.

**3. Someone is taken off when it's their candle that goes out.**

    [Enter Ann]
    ANN: It is dark.
    [Ann strikes a match, it flares and goes out]
    [Enter Cy]
    CY: Who is there?
    [Exeunt]

Ann never leaves, so it takes two actors. `cast --gap 0` gives both roles to one. She also gets a
clear exit from `[Ann holds a candle that flickers and goes out]`,
`[Ann rings and somebody knocks and runs off]` and `[Ann nods, so the waiter bows and leaves]`. In a
play with roles called A, B and C, `[A dog barks and runs off]` takes A off.

**4. Someone who goes out but stays in sight is taken off.** As line 3 of the last script, try
`[Ann goes out and stays in the doorway]` or `[Exit Ann. She remains in the doorway]`. By NOTES.md
an exit is unclear "if someone who may be among the leavers stays", so she meets Cy. Both are read
as clear exits. So is `[Ann exits the wardrobe]`, which brings her into view.

**5. Numbered roles that share a noun are misread.**

    [Enter Guard 1 and Guard 2]
    GUARD 1: All quiet.
    GUARD 2: Too quiet.
    [Exeunt]
    [Enter Ann with Guard 1 and 2]
    ANN: Let me go.
    [Exeunt]

Both guards meet Ann, so it takes three actors. `cast --gap 0` doubles GUARD 2 with ANN. The plural
errs the other way. For two guards who speak, `[Enter Guards 1 and 2]` asks for a third actor, to
play GUARDS 1, and `[Enter First and Second Guards]` asks for four, with FIRST and SECOND GUARDS.
There `check` only says that the real guards' entrance is unclear.

**6. Lyrics in capitals become roles, once there are more lines of them than labels.**

    [Enter Ann and Bob]
    ANN: Listen.
    THE SUN IS UP
    THE DAY IS NEW
    I AM GOING HOME
    BOB: Lovely.
    [Exeunt]

That's a common way to set out a musical, and it keeps to the `ANN:` style, which README.md offers
as the safe one. It has two roles, and is read so if line 5 is removed. As it stands, `cast` asks for
five actors, one to play THE SUN IS UP, and `check` says that each lyric "speaks without entering".
A musical with 8 roles and 1,500 lines of lyrics needs 1,508 actors.

**7. A sound or lighting cue gets an actor.** `[Music comes in]`, while Ann is alone on stage, makes
`cast` ask for a second actor, to play MUSIC, with no warning. So do `[Silence returns]`,
`[Moonlight enters through the window]`, `[A light appears]` and `[A letter arrives]`. And
`[Writes 2 + 2 = 5]` adds a role called 5, though README.md gives that limit only for capitals.

**8. A name with a dotless ı is two roles.** `[Enter Aydın]` and `AYDIN: Hello.` are one person, as
case doesn't matter. `cast` asks for two actors, and prints AYDIN for each. `--cut Aydın` then lists
AYDIN both as cut and as played, and `--cut Aydın,AYDIN` does the same.

### For the owner to decide

None of these gets a warning unless it says so.

- **A change can look longer than it is.** `[Ann exits during the next speech]` takes her off before
  it, so all of that speech counts as her time to change. `[Di wakes Bob]`, where he hasn't entered,
  counts him only from that line, with a warning, while `[Bob wakes]` presumes that he was there
  already.
- **Someone on stage is missed** after `[A shot offstage wakes Cy]`, which makes Cy a voice, and after
  `[Enter the Smiths]`, which adds a crowd and brings on neither MR SMITH nor MRS SMITH.
- **A real company can be told to hire someone that it doesn't need.** That happened in 21 of the 400
  plays, the smallest with 45 roles, and plain `cast` asked for too many in 9. The report does say
  "cut short", but the search gave up in under a second, and there's no way to ask for a longer one.
  In one play, `cast` asked for 9 actors, and `--company` with 8 bare names found that 8 would do.
- **A line in a company file that isn't a person counts as an actor,** such as `-----` or a lone
  zero-width space. So does `Sam  Lee`, with two spaces, beside `Sam Lee`.
