# Notes

## Open questions
- **Does a new scene clear the stage?** Here it does, even after an unclear exit. Someone who then
  speaks, acts or exits without entering counts as there from the heading on, so only a character
  who stays across it and is never named again is missed. `check` lists everyone who is taken off
  by a heading.
- **Is a bare `[Exit]` unclear?** Straight after one character's speech it's read in the usual way,
  as that speaker's exit. Anywhere else it's unclear.
- **Does a voice from offstage need changing time?** It needs no costume, but it does need its
  actor. To be safe, it gets the whole gap on each side.
- **How long is the required gap?** The spec gives no number. It's 300 spoken words, or about two
  minutes, unless `--gap` says otherwise. An interval adds nothing to it.

## Rules that must always hold
1. No actor is given two roles that are on stage together.
2. No actor has less than the required gap to change from one role to another.
3. Every role is given to exactly one actor.
4. A name that's only mentioned in dialogue moves nobody.
5. After an unclear exit, the character counts as still present.
6. Everyone who speaks on stage without entering is reported, and counts as present.
