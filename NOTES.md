# Notes

## Rules that must always hold
1. No actor is given two roles that are on stage or heard together, even if one of them has just come
   back or come on without a word, or only the scene's heading says that one of them is there.
2. No actor has less than the required gap to change from one role to another. Words that are cut
   are no part of it.
3. A cut role is never given to an actor, and every other role is given to exactly one.
4. A name that's only mentioned in dialogue moves nobody.
5. After an unclear exit, the character counts as still present, until a clear exit or a heading.
6. Everyone who speaks on stage without entering is reported, and counts as present. ALL on an empty
   stage is reported too, and brings nobody on.
7. A prop in lower case that someone enters with never costs an actor. A prop that doesn't follow
   "with" is one of the [limits](README.md#the-company-may-be-too-large).
8. More words about how or when someone comes on never turn them from present to absent, within
   these [limits](README.md#more-words-can-lose-an-entrance).
9. Every condition in a company file is obeyed, or the file is refused. None is ever bent to save an
   actor, and rules 1 to 3 hold whatever the file says.
10. Someone whom a direction calls "unseen" or "offstage" is never lost: they're present or heard,
    within these [limits](README.md#someone-offstage-or-unseen-can-be-lost). In
    `[Calling to Bob, offstage]`, that's the speaker.

## Other rules
These are the ones that neither SPEC.md nor README.md gives.

### Counting words
- Words from offstage count toward the gap, words in parentheses within a line don't, and an interval
  adds nothing. A hyphenated word is one.
- Exactly the gap is enough. With `--gap 0`, roles only have to avoid meeting.

### Labels and headings
- A label has to start its line, after any directions, and never starts with "and", "of" or a
  lower-case "the". Elsewhere it's dialogue, and `check` warns if it starts a sentence and has
  capitals and a colon.
- `check` also warns of a parenthesis that isn't closed on its line, whose words count as spoken, and
  of many entrances and exits that have no brackets.
- The warning for `Brig. Stone:` is given in a script of any style, but not if the first word is a
  common exclamation, as in `Yes. Listen:`.
- In choosing a label style, comments, notes in parentheses and lines with no words are left aside,
  as blank lines and directions are.
- BOTH, EVERYONE and OMNES are read as ALL. Such a speech is reported at its first line for which
  `lines` shows "nobody", unless it's from offstage.
- A line that starts with "Act 1, Scene 2" and goes on in lower case is only a heading after a blank
  line.
- A heading with no brackets never gets "can't tell who enters" or "named in a direction", even if
  it also brings someone on, as `SCENE 2. Enter Ann and the others` does.
- A script is refused if its brackets don't match, it has no roles, or a definition is empty,
  repeated or used by an earlier one.

### Names
- A direction that names a role counts it as present, unless the name is possessive or follows "of",
  "from", "for", "about" or "to". A role's body or ghost counts as the role.
- "The" in front of a name changes nothing, except that after "THE" a known name is taken as soon as
  it's found, unless "OF" and another name follow.
- L, R and C are places on the stage, unless a role has that name.
- An unknown name that contains a known one, such as "Young Siward", or is part of one, as "Brown"
  is of MR BROWN, is a silent role. Its entrance counts the known one as present too, and "all but"
  spares both.
- A silent role may have one adjective after its article, as in "an old Servant". Its entrance is
  then unclear.
- A numbered name is in its group even if it's a second name. `NO. 8:`, with no noun, is a role in
  no group. A silent crowd of "Guards" that came on earlier stays a role, and the numbered guards
  come and go with it.
- Unless GUARD is a role already, "a Guard" is any of the numbered guards, or if there are none, any
  member of a defined GUARDS. The defined name has to be a plural that English could spell so: ELVES
  and HEROES have "an Elf" and "a Hero", but JAMES has no "Jam".

### Entrances
- Someone who speaks, acts or exits without entering is presumed present since the latest heading,
  exit that would have taken them off, or line of theirs from offstage. So is the whole of a group
  that leaves or stays behind when none of its members is on stage.
- `[She returns]` is an entrance with no name. So is company with no name, as in
  `[Enter Ann and the others]` or `[Ann enters with him]`.
- So is a verb that only may be an entrance, as in `[She appears at the window]`, unless it has a
  plain object or goal: "returns the book", "goes back to her chair", "appears to be". With a name,
  as in `[Ann comes in carrying a lamp]`, it shows that she's on stage, but isn't her entrance.
- A return after an exit isn't plainly about another role where it could be about either of two, as
  in `[Bob exits as Ann sits and returns]`, and "Ann returns with him" isn't only about Ann.
- "Everyone is on stage" counts in the middle of a sentence too, and with a word for how or when
  inside it, as in `[As the curtain rises, everyone is already on stage]`.
- "Carrying", "holding" and "bearing" lead to props as "with" does. A noun with a verb of its own
  isn't one, as in `[Bob enters with a tray and a servant enters]`.
- An exit and then an entrance in one direction share the stage if it says "as", "while", "when",
  "meanwhile", "at the same time" or the like. Otherwise they don't, and have 0 words between them.

### Exits
- Leaving with a prop is a clear exit. Dying isn't an exit.
- An exit is unclear if someone who may be among the leavers stays, as in `[Exeunt Lords; one
  remains]`, if "all but Ann, who" goes on to anyone else, or if its sentence goes on to say that the
  leaver stops, pauses, hesitates, halts, lingers or turns back. README.md has the
  [limits](README.md#two-roles-that-meet-may-be-doubled).
- A bare `[Exit]` is unclear unless it comes straight after one character's speech. It and "Exeunt"
  are unclear too once their direction has been about someone, by name or as "he", "she" or "they",
  and so is the exit in `[The boy stays a moment, then exits]`. "Exit left", "Exit with Bob" and
  "Exeunt except Ann" are bare, since they don't say whose exit it is. A sentence ends at ".", ";"
  or "!".
- A member who makes a group's exit unclear may be mentioned in any way: in a possessive, by a second
  name, as "a Guard" or in a smaller group. "A Guard" is a member of a silent crowd of Guards too.
  Anyone else who leaves with the group still has a clear exit, and a member who enters as it leaves,
  as in `[Bob enters as the Lovers go out]`, stays present.
- A silent crowd's size isn't known, so `[Exeunt two Attendants]` is an unclear exit, and
  `[Exeunt the two Attendants]` is a clear one.

### Offstage
- A word for a sound only makes a voice of "from offstage" in its own sentence.
- Someone who is only spoken of in a direction is heard if "offstage" follows their name, or if they
  make a sound and the direction says "offstage", "unseen" or the like. They count as present if
  "unseen" follows their name.
- An offstage mark lasts to the end of its speech, or until a note that starts with "entering",
  "coming in", "returning" or the like, which may be in parentheses. Beside a label, such a note is
  an entrance if it has no object.
- Words that have an entrance, as `[Enter Bob, unseen]` has, aren't a mark. Nor are those that name
  a role other than as the speaker's object, which Bob is in "calling Bob" and "in Bob's room". But
  beside a label, a mark may also name its own speaker, or say what goes on meanwhile, as in
  `ANN [off, Bob listening]:`, and in parentheses there it may name anyone.

### A company and a cut
- In a company file, a colon or ";" with nothing after it is an empty condition, and a comma with no
  role beside it is refused too. N is written in digits. A "#" may be indented. A role that one list
  names twice, as `plays Lovers, Ann` does, counts once.
- In an actor's name, punctuation ends a word, but a hyphenated word is one. So `Tom (never Bob)` is
  refused, and `Jo Never-Smith` isn't.
- A cut role under `plays`, even as one member of a group, is reported before anything else that the
  same actor's `plays` goes against.
