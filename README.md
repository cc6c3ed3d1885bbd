# doubling

A small theater often has more characters than actors, so one actor plays several roles. That's
called *doubling*. It only works if those roles are never on stage together, and if there's time to
change costume between them.

This program works that out from the script. It follows the entrances and exits to learn who is
present at every line. Then it shares out the roles among as few actors as it can, and lists the
tightest costume changes.

## Casting a play

A script is a text file, with a label before each speech and its stage directions in brackets. These
lines are from [examples/ferry.txt](examples/ferry.txt):

```
[Enter MARA.]
MARA: Hello! Is there a boat?
FERRYMAN [offstage]: There is a boat, and it is staying where it is!
```

To cast that play, build the program and run it from this folder:

    stet build -o tmp/doubling
    tmp/doubling cast examples/ferry.txt --gap 25

```
5 actors can play 8 roles, with a changing gap of 25 words.

Actor  Roles
    1  QUEEN, DUKE
    2  MARA
    3  FIRST GUARD, COOK
    4  SECOND GUARD, BOY
    5  FERRYMAN

Tightest costume changes (3 of 3):
Words  Actor  Off as        At line  On as  At line
   53      4  SECOND GUARD       12  BOY         22
   97      1  QUEEN              12  DUKE        33
   97      3  FIRST GUARD        12  COOK        33

The script has 2 warnings. See `doubling check`.
```

Time is measured in spoken words. The *gap* is the number of words that an actor needs between two
roles, and unless you give `--gap` it's 300, or about two minutes. Among the smallest companies,
`cast` looks for the one whose tightest change is longest. Here the tightest falls to actor 4,
who leaves as the Second Guard at line 12 and has 53 words in which to become the Boy. If the search
for a smaller company is cut short, the report says so.

Before you rely on a casting, run `tmp/doubling check examples/ferry.txt`, or the same for your own
script, and read the [limits](#limits). These are all of the commands:

| Command | What it prints |
|-|-|
| `cast SCRIPT [--gap WORDS] [--changes N]` | The smallest company it can find, and its N tightest changes (10 by default) |
| `cast SCRIPT --company FILE` | The same, with [your own actors](#casting-a-real-company) and as few new ones as it can find |
| `cast SCRIPT --cut ROLES` | Either of those, with [some roles cut](#cutting-a-character), lines and all |
| `check SCRIPT` | Who speaks without entering, and the directions that it wasn't sure of |
| `lines SCRIPT` | Who is present at every spoken line. `?` marks someone who is only presumed to be |
| `roles SCRIPT` | Each role's appearances, and the words spoken between them |
| `pairs SCRIPT [--gap WORDS] [--all]` | The pairs of roles that can be doubled, or with `--all` why the rest can't |

SCRIPT is a UTF-8 file, or `-` for standard input. The exit code is 1 if `check` has warnings or a
company needs new actors, 2 for a bad command line, script or company file, and 3 if the output
can't be written.

## What's proved, and what's tested

It's proved that no actor is given two roles that meet, or less than the gap to change between them.
The proofs start once a script has been read into entrances, exits and speeches, and hold for every
such script. **Reading it is only tested.** A label or a direction that's misread can still give one
actor two roles that meet, with no warning. The [limits](#limits) say what to avoid.

Here is all that's proved. A role is *presumed* present when the script leaves that in doubt.
[Companies](#casting-a-real-company) and [cuts](#cutting-a-character) are explained below. The
claims judge the code by separate rules, most of which are in src/rules.stet and at the top of
src/company_casting.stet.

- **Presence.** A role is present from when it speaks on stage, acts or may have entered, until a
  clear exit or a heading. If its entrance is missing, it's also presumed present back to when it was
  last known to be off. It's present at no other time. So an unclear exit takes nobody off, and
  neither a voice nor someone else's speech brings anyone on. An entrance with no name counts for
  everyone who has been seen or heard earlier in its scene. At a spoken line, a role that's present
  is certain if it has clearly entered, spoken or acted, with no exit since that may be its own.
  Otherwise it's only presumed.
- **Appearances** are exactly the stretches for which a role is on stage or heard, with the right
  counts of words. Two roles can be doubled exactly when they never meet and always leave the gap.
- **The casting** gives a cut role to nobody, and every other role to exactly one actor. No actor has
  two roles that are on stage or heard together, or that have less than the gap between them, and
  that includes presumed time. Without `--company`, every actor has a role, and no two actors could
  be replaced by one who plays all of their roles.
- **A cut** takes out the words of a speech if every role in its label is cut. It takes out those of
  ALL or BOTH if they're spoken on stage with only cut roles there. All other words still count
  toward the gap, even a `BOTH:` by two cut roles while a third listens. A cut doesn't change when
  any role is on stage or heard.
- **A company's conditions,** once its file has been read, are all obeyed. From then on the file is
  refused exactly when someone's `plays` goes against their `never` or `at most`, has a cut role or
  another actor's, or has two that can't be doubled. Every new actor has a role. Nobody is left
  without one if they could take a role, not fixed by `plays`, from an actor who has several.
- **Costume changes.** Every change that an actor has to make is found once, with the right number
  of words, the tightest first. Nothing else is. `cast` prints only the first 10, unless `--changes`
  asks for more or fewer.
- **Warnings.** Someone who speaks on stage gets "speaks without entering" exactly when nothing has
  brought them on, or they've been taken off since. Whoever is on had a clear entrance or has a
  warning of some kind. An unclear exit is reported for those who have come on and whom it's taken
  to be about, and a heading for those whom it takes off. A speech by ALL is reported, just once,
  exactly when some of it is spoken on stage with no role present or presumed.

The proofs don't show that the program finishes or never panics. These are only tested:

- **Reading the text:** telling labels and directions from dialogue, which lines make one speech,
  who a name or a group stands for, what each direction or heading means, and counting words. That a
  name in dialogue moves nobody is tried on generated speeches. The rules below for "everyone is on
  stage", numbered roles, abbreviations, lyrics, headings, exits with no name, a group's exit,
  returning, sounds, props and "=" are tried on many combinations of wordings. So is that people who
  pass each other share the stage. Four more rules hold for the wordings that are tested, but fail
  for some in the [limits](#limits): that a prop never costs an actor, that more words never make
  someone absent, that whoever is said to stay isn't taken off, and that whoever is called offstage
  or unseen is present or heard.
- **Reading a company file or `--cut`,** and the line and the reason in a refusal. So is that `cast`
  then works from the roles that were named and the words that are left.
- **The printed reports,** with their names and line numbers, and the other kinds of warning. What
  all five commands print is compared with a plain model, on generated scripts that have groups,
  second names and silent roles. For `cast`, that's with and without a cut.
- **That the company is the smallest,** and its tightest change the longest. That's compared with
  trying every grouping, for up to eight roles. So are a real company's new actors and its tightest
  change, on generated company files. Three plays of 200 roles are cast with 40 actors, each in
  under ten seconds.

## Casting a real company

A company file has an actor on each line: a name, and optionally a colon and conditions, separated
by ";". Blank lines, and lines that start with "#", are ignored. This is examples/company.txt:

```
# The spring tour
Priya: plays Queen; at most 1
Tom: only Guards, Cook
Sam Lee: plays Mara
Kim: never Ferryman
```

    tmp/doubling cast examples/ferry.txt --gap 25 --company examples/company.txt

```
The company of 4 needs 2 more actors to play 8 roles, with a changing gap of 25 words.

Actor    Roles
Priya    QUEEN
Tom      FIRST GUARD, COOK
Sam Lee  MARA
Kim      BOY
+1       SECOND GUARD, DUKE
+2       FERRYMAN

Tightest costume changes (2 of 2):
Words  Actor  Off as        At line  On as  At line
   97  Tom    FIRST GUARD        12  COOK        33
   97  +1     SECOND GUARD       12  DUKE        33

The script has 2 warnings. See `doubling check`.
```

| Condition | The actor |
|-|-|
| `plays ROLES` | gets each of these, and may get more |
| `only ROLES` | may get these, and no others except those under `plays` |
| `never ROLES` | gets none of these, even if `only` lists them |
| `at most N` | gets no more than N roles, where N is 1 or more |

Roles are separated by commas, and named as `roles` prints them or by a second name. A group stands
for all its members, but a name that's both a silent crowd and a group means just the crowd. So if
`roles` prints both GUARDS and FIRST GUARD, `never Guards` doesn't bar FIRST GUARD. Roles and
conditions may be in any case.

New actors have no conditions, and are shown as `+1`, `+2` and so on. An actor with no role has `-`.
The casting is chosen by these aims, in order:

1. The fewest new actors. If the search for fewer is cut short, the report says so.
2. The longest tightest change, leaving aside any between two roles that `plays` has fixed. In a
   large play this search may be cut short too, and the report doesn't say so.
3. Nobody is left without a role if they could take one, not fixed by `plays`, from an actor who has
   several.

No condition is ever bent. The file is refused, with the line and what's wrong, for:

- a role that the script doesn't have;
- a condition that's unknown, empty or given twice for one actor;
- a name that's empty, starts with "+", or is repeated in any case;
- a name that contains ";", or the whole words "plays", "only", "never" or "at most" in any case,
  since a colon may be missing, as in `Tom plays Bob`;
- a role that two actors play, or `plays` against the actor's own `never` or `at most`;
- two roles under one `plays` that can't be doubled;
- a role under `plays` that's cut.

A file that can't be read, or has no actors, is refused too.

## Cutting a character

`--cut` tries the play without some speaking or silent roles, with or without `--company`:

    tmp/doubling cast examples/ferry.txt --gap 25 --company examples/company.txt --cut "Boy, Second Guard"

```
The company of 4 needs 1 more actor to play 6 roles, with a changing gap of 25 words.

Actor    Roles
Priya    QUEEN
Tom      FIRST GUARD, COOK
Sam Lee  MARA
Kim      DUKE
+1       FERRYMAN

Cut: SECOND GUARD, BOY

Tightest costume changes (1 of 1):
Words  Actor  Off as       At line  On as  At line
   97  Tom    FIRST GUARD       12  COOK        33

The script has 2 warnings. See `doubling check`.
```

Roles are named as in a company file, so a name that's both a silent crowd and a group means just the
crowd here too. A role that's named twice counts once, and `--cut` may be repeated. A company file may
still name a cut role under `only` or `never`.

A cut role's lines go with it, so **its words no longer count toward anyone's changing gap.** A cut
can therefore make a change tighter, and even cost an actor. A shared speech stays if any of the
roles named in its label does, so `ALL and BOB:` goes with Bob. A speech by ALL goes if it's spoken on
stage with only cut roles present or presumed, and stays if the stage was empty anyway. Everyone else
comes and goes as before, and the line numbers and the count of warnings are those of the whole
script.

A cut is refused for a role that the script doesn't have, an empty list or entry, or leaving no roles.

## Writing the script

| For | Write |
|-|-|
| A speech | `ANN: Hello.`, on as many lines as it needs. A whole script may use `Ann:`, `ANN.` or `ANN` on its own line instead, though those are easier to confuse with dialogue |
| Several speakers | `ANN and BOB:`, or `ALL:`, which brings nobody on and gets a warning if the stage is empty |
| A voice from offstage | `ANN [within]:`, `ANN (off):`, `ANN (O.S.):`, `ANN'S VOICE:` or `[Ann calls from offstage]` |
| An entrance | `[Enter Ann, Bob and a Servant]` or `[Ann enters]`. A name with no speeches is a silent role |
| An exit | `[Exit Ann]`, `[Ann and Bob go out]`, or `[Exit]` for whoever has just spoken |
| Everyone's exit | `[Exeunt]`, `[Exeunt all but Ann]`, `[All except Ann leave]` or `[Exeunt. Manet Ann]` |
| A group | `[LOVERS = Ann, Bob]`, and then `[Enter the Lovers]`. `FIRST GUARD` and `SECOND GUARD` are `Guards` already, even if they never speak |
| A second name | `[King Claudius = KING]` |
| A heading, which clears the stage | `ACT I`, `SCENE 2. A wood` or `[Scene 2]` |
| Text to ignore, such as a cast list | `# ` at the start of each line |

Directions are in English, and doubt is settled in favor of being present. After `[He goes out]` or
`[Exit a Guard]` everyone still counts as there, and `[Enter a Guard]` brings on every guard it could
mean. That can cost a doubling, so run `check` and reword what it points to.

An entrance may say how or when, as in `[She comes in carrying a lamp]`, and still count. But a role
with no speeches is only recognized from a plain wording, so bring it on as `[Enter a Servant]` at
least once.

`[Everyone is on stage]` is read as `[Enter all]`, which presumes every role present, with a
warning. The same goes for "everybody is" and "all are", and for "on the stage", "onstage",
"on-stage" and "discovered", in any sentence of a direction. `[Everyone on stage freezes]` and
`[All is quiet]` bring nobody on.

## Limits

These wordings are known to be misread. Most of them get no warning, so a clean `check` doesn't show
that every direction was understood. The [fine points](#fine-points-of-wording) have further limits
of their own.

### Two roles that meet may be doubled

Someone is taken off too soon:

| The script says | What happens | Write instead |
|-|-|-|
| `[Bob goes out and stays in the doorway]`, `[Exit Bob. He remains in the doorway]` or `[Bob goes out. He stops at the door]` | Bob is taken off | `[Bob stands in the doorway]` |
| `[Ann and Bob go out, and Bob stops at the door]` | Bob is taken off too | `[Exit Ann. Bob stops at the door]` |
| `[Bob strikes a match, it flares and goes out]` or `[Bob nods, so the waiter bows and leaves]` | Bob is taken off | `[Bob strikes a match. It dies]`, or `[Exit Waiter]` once he has entered |
| `[Bob exits the wardrobe]` | Bob is taken off | `[Bob climbs out of the wardrobe]` |
| `[Bob exits during the next speech]` | He's taken off at once, so that speech counts as time to change | `[Exit Bob]`, after the speech |
| `[Exeunt. She is left alone]` | Everyone is taken off | `[Exeunt all but Ann]` |
| `[A dog barks and runs off]`, if a role is called A | A is taken off | `[A dog barks]` |

A speech goes to the wrong person, and so does any `[Exit]` after it:

| The script says | What happens | Write instead |
|-|-|-|
| `BOB, aside.`, `Bob, aside:` or `Bob to Ann:` | It's read as dialogue | `BOB (aside).` or `Bob (to Ann):` |
| A label whose note wraps onto the next line | It's read as dialogue, and only the `ANN:` style gets a warning | The whole label on one line |
| A label in another style than the rest | It's read as dialogue, with no warning unless its role is known from elsewhere | Every label in one style |
| `PROLOGUE`, as a label on its own line | It's read as a heading, and clears the stage | `THE PROLOGUE` |

Someone who is there isn't counted:

| The script says | What happens | Write instead |
|-|-|-|
| `[Enter Ann with Guard 1 and 2]` | Guard 2 is left off | `[Enter Ann with Guard 1 and Guard 2]` |
| `[Enter the Smiths]` | It adds a role SMITHS, and leaves Mr. and Mrs. Smith off | The same, with `[SMITHS = Mr. Smith, Mrs. Smith]` |
| `[Enter Bob and his wife]` or `[Enter Bob leading a Boy]` | No wife or boy is cast | `[Enter Bob and his Wife]` or `[Enter Bob and a Boy]` |
| `[He steps in]` or `[He is back]` | Nobody comes on, as in any direction with no known name and none of the usual verbs | `[Enter Bob]` |
| `[Brown sits]`, where the label is MR BROWN | He isn't counted | `[Mr Brown sits]`, or define `[Brown = Mr Brown]` |
| `[Everyone is asleep on stage]` | Nobody comes on | `[Everyone is on stage, asleep]` |
| `[All but Ann are on stage]` | Ann is counted, and nobody else | `[Enter Bob and Cy]` |
| `[Exeunt the Lovers]`, when only some have entered | The rest weren't there | `[Enter the Lovers]` before it, or `[Exeunt Ann and Bob]` |
| `[Ann wakes Bob]`, when he hasn't entered | He's only counted from that line | `[Bob wakes]` |
| `[Enter three Guards]` | Extras aren't counted. A silent crowd is one role, and this adds none once a First Guard is known | `[Enter First Guard, Second Guard and Third Guard]` |

#### More words can lose an entrance

| The script says | What happens | Write instead |
|-|-|-|
| `[He comes back to the table]`, after an earlier direction took him off | He stays off, though `[He comes back]` brings him on | `[Enter Bob]` |
| `[Enter a servant carrying a lamp]` | No servant is cast, though `check` warns | `[Enter a Servant carrying a lamp]` |

#### Someone offstage or unseen can be lost

| The script says | What happens | Write instead |
|-|-|-|
| `(Bob calls, offstage)` | Bob isn't heard, since parentheses can only place the speaker | `[Bob calls offstage]` |
| `[A Servant calls offstage]`, if he never speaks or enters | No servant is cast | `SERVANT (off): ...` |
| `[Ann waves to Bob; he is unseen]` | Bob isn't counted, though `check` warns | `[Ann waves to Bob, who is unseen]` |
| `[A shot offstage wakes Bob]` | Bob is only heard, and isn't on stage | `[A shot offstage. Bob wakes]` |

### The company may be too large

| The script says | What happens | Write instead |
|-|-|-|
| `[Bob goes out into the garden]` or `[Bob withdraws]` | It's no exit, and gets no warning | `[Exit Bob into the garden]` or `[Exit Bob]` |
| `[The Guards go out without the First Guard]` | It's no exit, and gets no warning | `[Exit Second Guard]` |
| `[Enter Bob, a book and a candle in hand]` | It adds a role BOOK | `[Enter Bob with a book and a candle]` |
| `[Enter Mr. and Mrs. Smith]` | It adds a role MR | `[Enter Mr. Smith and Mrs. Smith]` |
| `[Enter Guards 1 and 2]` or `[Enter First and Second Guards]` | It adds roles such as GUARDS 1 | `[Enter Guard 1 and Guard 2]` |
| `[Music comes in]` or `[A letter arrives]` | It adds a role MUSIC or LETTER | `[Music]` or `[A letter is on the mat]` |
| `[Offstage, Bob enters]` | It adds a role OFFSTAGE | `[Bob enters from offstage]` |
| `[Enter Bob, a lawyer]` or `[Enter Ann, Queen of Spain]` | It adds a role LAWYER or QUEEN OF SPAIN | `[Enter Bob, who is a lawyer]` or `[Enter Ann]` |
| `[Enter Bob Sheepishly]` | It adds a role BOB SHEEPISHLY, since a word with a capital may be part of a name | `[Enter Bob sheepishly]` |
| `[Writes 2 + 2 = 5]` | It's read as a definition, and adds a role 5 | `[Writes 2 + 2 equals 5]` |
| `ALL THREE:` or `ALL BUT ANN:` | It adds a role of that name | `ALL:`, or the speakers' names |
| `[Enter Aydın]`, with the label `AYDIN:` | The dotless ı makes them two roles | `[Enter AYDIN]` |
| A byte order mark after the first line, as joined files may have | It's read as a letter, so a label adds a role and a heading is dialogue | The script without it |

A large play can also defeat the search, which then says that it was cut short. There's no way to
ask for a longer one, but `--company` with fewer actors sometimes finds a smaller casting.

### A cut or a company may be misread

| The file says | What happens | Write instead |
|-|-|-|
| `ALL and BOB:` | The speech is Bob's alone, so it goes if he's cut | `ALL:`, or the speakers' names |
| `BOTH:` while a third role listens, or `ALL (off):` | Its words still count toward the gap when its speakers are cut | The speakers' names |
| `-----`, or any other line of a company file that isn't a person | It counts as an actor | `# -----` |
| One actor's name twice, with different spacing inside it | It counts as two actors | One line for each actor |

## Fine points of wording

### Numbered roles

A role is numbered by an ordinal in front, from "First" to "Twentieth" or in digits, or by a number
behind, from "One" to "Twelve" or in digits. Its noun with "s" or "es" added always names its group.
So do plurals such as Watchmen, Children, Ladies, Elves, Wives and Mice, and a plural first word, as
in Men-at-Arms and Maids of Honor. The limits are:

- Any other group has to be defined. `[Enter the Geese]` adds a role GEESE and leaves FIRST GOOSE
  off, with no warning. Write `[GEESE = First Goose, Second Goose]`.
- TWENTY-FIRST JUROR and JUROR THIRTEEN aren't among the Jurors. Write `JUROR 21` and `JUROR 13`,
  or define the group.
- A silent role's name can't start with a digit, so `[Enter 2nd Guard]` casts nobody new. Write
  `[Enter Second Guard]` or `[Enter Guard 2]`.
- A word that's spelled like such a plural names the group too. With a FIRST STAR, `[Ann stares]`
  counts the stars as present, with a warning. Use another word.

### Abbreviations

A name goes on past Mr., Mrs., Ms., Dr., St., Mme., Mlle., Prof., Rev., Capt., Sgt., Lt., Col., Gen.,
Maj., Lieut., Cpl., Pvt., Adm., Insp., Det., Gov. and Fr., and past "No." before a number in digits.
So `JUROR NO. 8:` is the role JUROR NO 8, and one of the Jurors. The limits are:

- With any other abbreviation, a label such as `Brig. Stone:` is read as dialogue, and `check` warns.
  Write `Brig Stone:`, or the whole word.
- There's no warning in a direction, where `[Enter Brig. Stone]` adds a role BRIG, or for
  `BRIG. STONE.` in the `ANN.` style, which is BRIG's label. Leave out the period there too.
- A jury labeled `JUROR NO. EIGHT:` and so on is still one role, JUROR NO, though `check` warns.
  Write `JUROR NO. 8:` or `JUROR EIGHT:`.
- A period after a listed word ends no sentence, so `[Enter Col. Ann sits]` adds a role COL ANN. If
  someone is called Col or Gen, write `[Enter Col] [Ann sits]`.

### Lyrics

A script's label style is the one that most of its lines fit. A line with no lower case and no colon
only counts if the next line, leaving aside blank lines and directions, has lower case and isn't a
label. If that leaves no label at all, every line counts. So in the `ANN:` and `Ann:` styles, lyrics
in capitals are the singer's words. The limits are:

- Among names on lines of their own, a lyric in capitals is still a role. So is `THE SUN IS UP.` in
  the `ANN.` style. Use the `ANN:` style, or write the lyrics in lower case.
- A lyric still counts if a spoken line with no label follows it, or if it has a direction in lower
  case beside it. Should those outnumber the labels, the lyrics become roles. Repeat the singer's
  label when the song ends, and give directions their own lines.
- In any style, a lyric such as `I SAY: GO` has a label. Leave out the colon.

### Headings

A known role in a heading counts as it would in a direction, with the same warning. So
`SCENE 2. A wood. Enter Cy and Ann.` brings both on, and `SCENE 2. The kitchen. Cy is asleep.` puts
Cy on stage without entering.

A heading with no brackets never makes a new role, and gets no warning about anyone whom it doesn't
count as present. That keeps `SCENE 2. Cy's house` and `SCENE 4: The Return` silent, but it has
limits:

- `SCENE 1. Enter a Servant` casts nobody, unless SERVANT is known from elsewhere. Write
  `SCENE 1 [Enter a Servant]`.
- `SCENE 2. The death of Cy` leaves Cy off, with no warning. Add `[Enter Cy]` if he's there.
- `SCENE 1. York` puts a role called YORK on stage, and `SCENE 2. Before Cy arrives` brings Cy on.
  Reword the heading, or put its title on a line that starts with `# `.
- `Scene 2. Cy is asleep` is only a heading after a blank line, and otherwise it's read as dialogue.
  Leave a blank line, or write `SCENE`.

### Exits with no name

A bare "Exit" or "Exeunt" is unclear if its direction has an earlier sentence of more than one word.
So `[The boy bows. Exit.]` takes nobody off, while `[Bows. Exit.]` and `[Flourish. Exeunt.]` are
clear. The rule only counts words, so it has limits:

- `[The clock strikes. Exit.]` and `[Bows low. Exit.]` are unclear too. Write `Exit Ann` or
  `Exeunt all`.
- So is `[Manet Ann. Exeunt.]`, which takes nobody off. Write `[Exeunt. Manet Ann]` or
  `[Exeunt all but Ann]`.
- `[Boy. Exit.]` and `[The boy bows.] [Exit.]` take off the last speaker with no warning, if there's
  no role BOY. Write `[Enter a Boy]` and then `[Exit Boy]`.

### A group's exit

A group's exit is unclear if the rest of its sentence mentions a member other than as leaving or
entering. So the whole group counts as still present after
`[The Guards go out, leaving the First Guard on watch]`, and `check` warns. The rule only looks for
names, so it has limits:

- `[Exeunt the Guards, the First Guard grumbling]` is unclear too. So it is with "led by the First
  Guard", "the First Guard leaving last" or "leaving Ann on guard". Write
  `[The First Guard grumbles. Exeunt the Guards]`, or "followed by the First Guard".
- To take off just some, name them, as in `[Exit Second Guard]`, or write
  `[Exeunt the Guards. The First Guard remains]`.
- `[The Guards go out, leaving the tallest on watch]` takes them all off, with no warning. Call him
  by his name.
- Other sentences don't count. In `[The First Guard keeps watch. Exeunt the Guards]`, he goes off
  with no warning. Write "remains".

### Returning

The words for returning are *return*, *reappear* and *re-enter*, and *come* with *back*, *in*,
*into*, *inside*, *on*, *onto* or *onstage*. Any tense will do, and so will "comes straight back".

If a direction takes someone off and goes on to use one, they count as present, whatever words
follow. So does anyone else who has left that scene or been heard in it. `lines` marks them `?`, and
`check` warns. The exit stays clear if the verb is plainly about another role, as in
`[Exit Bob. Ann returns to her book]`.

With any other wording, such as `[Exit Bob. He is soon with us again]`, the exit stands and there's
no warning. To be sure, write `[Re-enter Bob]`.

### Sounds

In a direction, "from offstage", "from off stage" and "from off-stage" make a voice only with a word
for a sound: *voice*, *sound*, *noise*, *song*, *laughter*, *hear* or *heard*, or *call*, *shout*,
*sing*, *cry*, *scream*, *yell*, *speak*, *say*, *talk*, *answer*, *reply*, *whisper*, *laugh*, *sob*,
*groan*, *moan*, *cough*, *whistle* or *knock*, as they are or ending in -s or -ing. Someone who comes
on is present even so, as in `[Bob runs on from offstage, shouting]`.

With any other wording, the direction is read as if "from offstage" weren't there. So
`[Bob yodels from offstage]` puts Bob on stage, and `check` warns if he hasn't entered. A mark on a
speech, such as `BOB [from offstage]:`, needs no such word.

A direction that starts with a role and says "offstage" or "within" only puts that role there if it
makes the sound, waits or has no verb. So `[Bob looks offstage]` and
`[Bob hears a cry from offstage]` put Bob on stage.

"Offstage" may be set off at either end, so `[Offstage, Bob's voice is heard]` and
`[Bob's voice (offstage)]` make Bob a voice, and `[Behind the curtain stands Bob, unseen]` counts him
as present. But where a name is only the object of what the speaker does, as in
`[Offstage, calling to Bob]` or `[Calling to Bob, offstage]`, it's the speaker who is marked. If Bob
is the one, write `[Calling to Bob, who is offstage]`.

### Props

After *with*, and for the rest of that list, a word in lower case never makes a new role, and a word
with a capital does. `[Bob enters with a Servant and a tray]` adds SERVANT and no TRAY. So write
props in lower case, even "a bible", and silent people with a capital. A role that's already known
is found there in either case.

### An equals sign

A bracket that has a form of *enter*, *re-enter*, *exit* or *exeunt* before its "=" is a direction,
and never a definition. So `[BOB ENTERS AND WRITES E = MC2]` brings Bob on. The limits are:

- With another verb, or with the verb after the "=", a direction in capitals is still read as a
  definition. `[BOB COMES IN AND WRITES E = MC2]` leaves Bob off and adds a role MC2, with no
  warning at that line. Write the direction in lower case, or write "equals".
- A group or a second name can't have one of those words in it. Write `[LEAVERS = Ann, Bob]`, and
  not `[EXIT PARTY = Ann, Bob]`.
