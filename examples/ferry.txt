The Last Ferry

SCENE 1. The palace gate

[Enter the QUEEN, MARA and two GUARDS.]
QUEEN: The river is rising, and my brother is on the wrong side of it.
  Take him this letter, Mara. Ask for the Ferryman, and pay what he asks.
MARA: And if the Duke will not read it?
QUEEN: Then read it to him, loudly, in front of his friends.
FIRST GUARD: The gate closes at dusk, madam.
SECOND GUARD: Sooner, if it rains.
[Exeunt all but MARA.]
MARA: Eleven years they have not spoken, and she picks the one night
  when the bridge is under water. Well. Boots first, then courage. [Exit.]

SCENE 2. The river bank

[Enter MARA.]
MARA: Hello! Is there a boat?
FERRYMAN [offstage]: There is a boat, and it is staying where it is!
MARA: I have the Queen's own silver here, and no wish to carry it home.
[Enter FERRYMAN and a BOY.]
FERRYMAN: Why did you not say so? Boy, fetch the long oars, and the
  bucket. Fetch both buckets.
[He goes out.]
MARA: Is it safe?
FERRYMAN: Nobody has ever come back to complain. Sit in the middle,
  keep your hands in, and if I start to pray, do not interrupt.
[Exeunt.]

SCENE 3. The far shore

[Enter the DUKE.]
DUKE: Every night I walk down here to not look at her windows.
  It is excellent exercise. But what fool is out on that water?
[Enter MARA, dripping.]
MARA: A letter, sir. It was drier when I set out.
DUKE: The ink has run. There is one word left, and it is "supper".
COOK: And not before time, sir, for the soup is cold.
DUKE: Leave the soup. We dine with my sister.
[Exeunt.]
