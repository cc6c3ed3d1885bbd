# Reviews

## 2027-01-08, of commit 622d96e

Tried, in the built program: about 150 wordings of exits, entrances and voices; the label styles,
titles and accents; joined files, and its own output as a script; odd `--gap` and `--cut` values; and
most of the limits in README.md. 4,000 scripts of random directions gave no panic. 1,200 small plays
with a company, most with a cut, matched a search of every casting, refusals included. 300 roles
with 60 actors took 2 s, and 927 with 200 took 16 s. Every bug below is in reading the script.

### Bugs, worst first

**1. A member who is left behind goes off with the group, and is doubled with someone he meets.**

    [Enter First Guard and Second Guard]
    FIRST GUARD: All quiet.
    SECOND GUARD: Then I am off.
    [The Guards go out, leaving the First Guard on watch]
    [Enter Ann]
    ANN: Let me pass.
    [Exeunt]

FIRST GUARD is there at line 6, so this needs him and ANN on different actors. NOTES.md makes an exit
unclear "if someone who may be among the leavers stays". But `cast --gap 0` gives both to actor 1,
`lines` shows Ann alone, and `check` says "No warnings". He's also taken off with no warning by
`[Exeunt Guards, First Guard remaining]`, `[Exeunt Guards, leaving a Guard on watch]`,
`[Exeunt the Guards apart from the First Guard]` (or "other than", "without" or "excepting") and
`[The Guards go out while the First Guard keeps watch]`.

**2. A role is lost if "offstage" or "unseen" is set off from the rest of its direction.**

    [Enter Ann]
    ANN: Who is there?
    [Offstage, Bob's voice is heard]
    Only the wind.
    [Exit Ann]
    [Enter Bob]
    BOB: Anyone home?
    [Exit Bob]

Bob is heard while Ann is on, so they can't be doubled, and `[Bob's voice is heard offstage]` gets
that right. Here `pairs --gap 0` says that they can, and `check` says "No warnings". The same goes
for `[From offstage, Bob's voice is heard]`, `[We hear Bob singing, offstage]` and
`[Bob's voice (offstage)]`. It also loses someone who is on stage, as in
`[Behind the curtain stands Bob, unseen]`, which counts Bob without its last word. Each time,
`lines` marks Ann's own line 4 as "(off)" too.

**3. In the `Ann:` style, a label such as `Col. Pickering:` is read as the last speaker's words.**

    [Enter Ann]
    Ann: Hi.
    [Enter Col. Pickering]
    Col. Pickering: Good morning to you.
    [Exit]
    [Enter Cy]
    Cy: Hi
    [Exeunt]

The label is in the script's own style, so line 4 and the exit are the colonel's, and Ann meets Cy.
At the least it needs the warning that `COL. PICKERING:` gets. But line 4 and the exit go to ANN,
`pairs --gap 0` doubles ANN with CY, and `check` says "No warnings". Without line 3, he's in no
report at all. `Gen. Smith:` is lost too, though `Capt. Hook:` works. And
`[Enter Gen. Smith and Gen. Jones]` makes a single role, GEN, for two people who are on together.

**4. An exit that's broken off counts as clear if a name comes before the stop.**

    [Enter Ann and Bob]
    ANN: Goodbye.
    [Ann and Bob go out, and Bob stops at the door]
    [Enter Cy]
    CY: Still here?
    [Exeunt]

By NOTES.md, an exit is unclear "if its sentence goes on to say that the leaver stops", so Bob is
still present and meets Cy. But `pairs --gap 0` doubles them, and `check` says "No warnings". Bob is
also taken off if it ends in ", then Bob turns back" or ", Bob lingering at the door". So he is by
`[Bob goes out, then sees Ann and stops]`, where the only warning is about Ann.

**5. A prop gets an actor.** With `[Enter Bob, a book and a candle in hand]` and `BOB: Cold.`, one
actor is enough, by rule 7 in NOTES.md. `cast` asks for two, BOB and BOOK, with no warning.
`[Enter Bob, a sword and a shield in his hands]` casts SWORD.

**6. "Mr. and Mrs. Smith" are three people.** With `[Enter Mr. and Mrs. Smith]` and a speech each by
`MR. SMITH:` and `MRS. SMITH:`, two actors are enough. `cast` asks for a third, to play MR. `check`
only says that MR SMITH's entrance is unclear, and `[Exeunt Mr. and Mrs. Smith]` leaves him on.

**7. A byte order mark in the middle of a script is read as a letter.** Joining acts that were each
saved with one puts it there. It should be ignored, as it is on line 1. But U+FEFF before `ACT II`
turns the heading into the last speaker's words, and before `BOB:` it makes a second role that looks
just like BOB, and needs its own actor.

### For the owner to decide

These are known limits or look deliberate, but could hurt. None gets a warning unless it says so.

- **Some cut words still count toward the gap.** With Ann, Bob and Di on stage and Ann and Bob cut,
  their ten words as `BOTH:` stay. `cast --gap 10` then doubles two other roles "with 11 words", when
  only one will be spoken. `ALL (off):` always stays too. The other way round, `ALL and ANN:` goes
  when Ann is cut, which can cost a doubling.
- **Someone on stage is missed,** and so may be doubled, after `[He steps in]`, `[Brown sits]` for
  MR BROWN, `[Everyone is asleep on stage]`, `[Exit Cy. He is soon with us again]`,
  `[Exeunt. She is left alone]`, `[Bob goes out. He stops at the door]`,
  `[BOB COMES IN AND WRITES E = MC2]` and `SCENE 2. The death of Bob`. So is a lover who hasn't
  entered before `[Exeunt the Lovers]`. `[All but Ann are on stage]` brings on only Ann, with a
  warning about her. Should `check` point to these?
- **The wrong person leaves** in `[The boy bows.] [Exit.]` and `[Boy. Exit.]`.
- **The company can be too small.** Nobody is cast for the newcomer in `[Enter Bob and his wife]`,
  `[Enter Bob leading a Boy]` or `SCENE 2. Enter a Servant`, or for a lone `Dora:` among labels in
  capitals. `[Enter three Guards]` casts only the numbered ones, with a warning about their entrance.
- **Or too large.** `[Enter Bob, a lawyer]` and `[Enter Ann, Queen of Spain]` each add a role. So do
  the labels `ALL THREE:` and `ALL BUT ANN:`, with "speaks without entering".
- **A character called PROLOGUE,** labeled on a line of its own, is read as a heading and clears the
  stage in mid-scene. `check` does warn.
