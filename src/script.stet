// A script once it has been read. It keeps the number of words in each speech and not the words
// themselves, so nothing that works from it can be misled by a name in dialogue.

// A position in the script's list of roles.
pub type Role = Size

pub fn all_roles(count: Size) -> List<Role> {
  claim every role: Role {
    result.count_of(role) == if role < count { 1 } else { 0 }
  }

  var roles = List<Role>()
  for next in 0..count { roles.push(next) }

  roles
}

pub type Event =
  | speech(List<Role>)    // The list is empty for a label such as ALL.
  | voice(List<Role>)     // They're heard from offstage.
  | business(List<Role>)  // A direction shows that they're on stage.
  | mention(List<Role>)   // A direction names them, without saying where they are.
  | entrance(List<Role>)
  | possible_entrance(List<Role>)
  | unnamed_entrance  // Someone comes on, and it may be anyone who left or was heard in this scene.
  | exit(List<Role>)
  | exit_all_but(List<Role>)
  | unclear_exit(List<Role>)  // The list is empty if it could be anyone.
  | new_scene

// One event, with its line in the file and the number of words that are spoken during it. The
// beats of one speech have the same `label_line`.
pub data Beat { line: Size, event: Event, words: Size = 0, label_line: Size = 0 }

// The number of words that are spoken in the first `count` beats.
pub spec fn words_before(beats: [Beat], count: Int) -> Int {
  if count <= 0 or count > beats.size { return 0 }
  words_before(beats, count - 1) + beats[count - 1].words
}
