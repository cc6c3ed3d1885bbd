# Notes

## Rules that must always hold
1. No actor is given two roles that are on stage or heard together, even if one of them has just come
   back or come on without a word, or only the scene's heading says that one of them is there.
2. No actor has less than the required gap to change from one role to another. Words that are cut
   are no part of it.
3. A cut role is never given to an actor, and every other role is given to exactly one.
4. A name that's only mentioned in dialogue moves nobody.
5. After an unclear exit, the character counts as still present, until a clear exit or a heading.
6. Everyone who speaks on stage without entering is reported, and counts as present. ALL on an empty
   stage is reported too, and brings nobody on.
7. A prop in lower case that someone enters with never costs an actor.
8. More words about how or when someone comes on never turn them from present to absent.
9. Every condition in a company file is obeyed, or the file is refused. None is ever bent to save an
   actor, and rules 1 to 3 hold whatever the file says.
10. Someone whom a direction calls "unseen" or "offstage" is never lost: they're present or heard.
    In `[Calling to Bob, offstage]`, that's the speaker.

## Other rules
- A heading clears the stage, even after an unclear exit. `check` lists everyone it takes off.
- A heading with no brackets never gets "can't tell who enters" or "named in a direction", even if
  it also brings someone on, as `SCENE 2. Enter Ann and the others` does.
- A bare `[Exit]` straight after one character's speech is theirs. Anywhere else it's unclear.
- A speech by ALL, BOTH, EVERYONE or OMNES is reported once, at its first line for which `lines`
  shows "nobody". So it isn't if someone is presumed to be there, or if it's from offstage.
- A voice from offstage needs the whole gap on each side.
- The gap is 300 spoken words unless `--gap` says otherwise. An interval adds nothing to it.
- Someone who speaks, acts or exits without entering is presumed present since the latest heading,
  exit that would have taken them off, or line of theirs from offstage.
- So is the whole of a group that leaves or stays behind when none of its members is on stage. If
  only some of them have entered, the rest weren't there, and there's no warning.
- `[He steps in]`, `[He is back]` and `[Brown sits]`, where the label is MR BROWN, move nobody and
  get no warning.
- A direction that names a role counts it as present, unless the name is possessive or follows "of",
  "from", "for", "about" or "to". A role's body or ghost counts as the role. Dying isn't an exit.
- An entrance that names nobody, such as `[She returns]`, brings on all who have left that scene,
  and anyone who has only been heard in it. So does company with no name, as in
  `[Enter Ann and the others]` or `[Ann enters with him]`.
- So does a verb that only may be an entrance, as in `[She appears at the window]`, unless it has a
  plain object or goal: "returns the book", "goes back to her chair", "appears to be". With a name,
  as in `[Ann comes in carrying a lamp]`, it shows that she's on stage, but isn't her entrance.
- After an exit, a word for returning in the same direction is such an entrance, whatever follows
  it, unless it's plainly about named roles. It isn't plain where it could be about either of two,
  as in `[Bob exits as Ann sits and returns]`, and "Ann returns with him" isn't only about Ann.
- "Everyone is on stage", or "on the stage", is read as "Enter all" in the middle of a sentence too,
  and with a word for how or when inside it, as in
  `[As the curtain rises, everyone is already on stage]`.
- An exit is unclear if someone who may be among the leavers stays, as in `[Exeunt Lords; one
  remains]`, or if "all but Ann, who" goes on to anyone else.
- A member who makes a group's exit unclear may be mentioned in any way: in a possessive, by a second
  name, as "a Guard" or in a smaller group. "A Guard" is a member of a silent crowd of Guards too.
  Anyone else who leaves with the group still has a clear exit.
- A member who enters as the group leaves, as in `[Bob enters as the Lovers go out]`, stays present.
- An exit is unclear if its sentence goes on to say that the leaver stops, pauses, hesitates, halts,
  lingers or turns back.
- An exit and then an entrance in one direction share the stage if it says "as", "while", "when",
  "meanwhile", "at the same time" or the like. Otherwise they don't, and have 0 words between them.
- A bare "Exit" or "Exeunt" is unclear if its direction has an earlier sentence of more than one
  word, or has already been about someone, by name or as "he", "she" or "they". So is the exit in
  `[The boy stays a moment, then exits]`. A sentence ends at ".", ";" or "!". "Exit left", "Exit
  with Bob" and "Exeunt except Ann" are bare too, since they don't say whose exit it is.
- L, R and C are places on the stage, unless a role has that name.
- An unknown name that contains a known one, such as "Young Siward", or is part of one, as "Brown"
  is of MR BROWN, is a silent role. Its entrance counts the known one as present too, and "all but"
  spares both. `[Brown = Mr Brown]` makes them one role.
- Once GUARDS is defined, "a Guard" may be any of its members, unless there are numbered guards. That
  goes for any plural that would name a numbered group, if English could spell it so: ELVES and
  HEROES have "an Elf" and "a Hero", but JAMES has no "Jam".
- "The" in front of a name changes nothing, except that after "THE" a known name is taken as soon as
  it's found, unless "OF" and another name follow.
- A numbered name is in its group even if it's silent or a second name. Once there's a First Guard,
  "a Guard" is one of the numbered guards and not a new role, unless GUARD is a role already. A
  silent crowd of "Guards" that came on earlier stays a role, and the numbered guards come and go
  with it.
- A label has to start its line, after any directions. Elsewhere it's dialogue, and `check` warns if
  it starts a sentence and has capitals and a colon. It also warns of a parenthesis that isn't
  closed on its line, whose words count as spoken, and of many entrances and exits that have no
  brackets.
- A line that starts as `Brig. Stone:` does gets its warning in a script of any style. It gets none
  if its first word is a common exclamation, as in `Yes. Listen:`.
- `NO. 8:` with no noun is a role, and is in no group.
- In choosing a label style, the next line is found by leaving aside comments, notes in parentheses
  and lines with no words, as well as directions.
- A line that starts with "and", "of" or a lower-case "the" is never a label. One that starts with
  "Act 1, Scene 2" and goes on in lower case is only a heading after a blank line.
- "Carrying", "holding" and "bearing" lead to props as "with" does. A noun with a verb of its own
  isn't one, as in `[Bob enters with a tray and a servant enters]`. Leaving with a prop is a clear
  exit.
- A silent role may have one adjective after its article, as in "an old Servant". Its entrance is
  then unclear.
- A word with a capital beside a name may be taken as part of it, as in `[Enter Bob Sheepishly]`.
- Extras aren't counted. A silent crowd, such as "Attendants", is one role, and
  `[Enter three Guards]` adds none once a First Guard is known. A crowd's size isn't known, so
  `[Exeunt two Attendants]` is an unclear exit, and `[Exeunt the two Attendants]` is a clear one.
- Words in parentheses within a line aren't counted as spoken, and move nobody but the speaker, as
  in `(entering)`. Words from offstage are counted. A hyphenated word is one.
- A word for a sound only makes a voice of "from offstage" in its own sentence, and never of someone
  who comes on, as in `[Bob runs on from offstage, shouting]`.
- An offstage mark lasts to the end of its speech, or until a note that starts with "entering",
  "coming in", "returning" or the like. Beside a label, such a note is an entrance if it has no
  object. Words that have an entrance, as `[Enter Bob, unseen]` has, aren't a mark. Nor are those
  that name a role other than as the speaker's object, as in "calling Bob" or "in Bob's room".
- Beside a label, a mark may also name its own speaker, or say what goes on meanwhile, as in
  `ANN [off, Bob listening]:`. In parentheses there, it may name anyone.
- Someone who is only spoken of in a direction is heard if "offstage" follows their name, or if they
  make a sound and the direction says "offstage", "unseen" or the like. They count as present if
  "unseen" follows their name.
- Exactly the gap is enough. With `--gap 0`, roles only have to avoid meeting.
- Among the smallest companies, `cast` looks for the one whose tightest change is longest. If it
  gives up the search for a smaller company, it says so.
- A script is refused if its brackets don't match, it has no roles, or a definition is empty,
  repeated or used by an earlier one.
- With `--company`, `cast` looks for the fewest new actors, and then for the longest tightest change
  that isn't between two roles fixed by `plays`. Then nobody is left without a role who could take
  an unfixed one from an actor with several. It only says that it gave up on the first of these.
- A change between two fixed roles still needs the gap, and is still listed.
- In a company file, a colon or ";" with nothing after it is an empty condition, and a comma with no
  role beside it is refused too. N is written in digits. A "#" may be indented.
- A role that one list names twice, as `plays Lovers, Ann` does, counts once.
- In an actor's name, punctuation ends a word, but a hyphenated word is one. So `Tom (never Bob)` is
  refused, and `Jo Never-Smith` isn't.
- A cut role's words don't count toward the gap, since nobody will speak them. So a cut can make a
  change tighter, and can even cost an actor.
- A speech by ALL goes when only cut roles are on stage. It stays if any other role is there or
  presumed to be, if the stage was empty anyway, or if it's from offstage.
- A speech that's labeled `ALL and BOB:` is Bob's alone, so it goes if he's cut.
- A cut moves nobody else. Directions are read as in the whole script, so a bare `[Exit]` after a cut
  role's speech is still theirs.
- `plays` is refused if any member of a group under it is cut. That's reported before anything else
  that the same actor's `plays` goes against.
