// The words for a sound, which tell a voice offstage from someone who comes on from there.
part of directions

const sound_words = words.set("""
  voice voices sound sounds noise noises hear hears heard call calls calling shout shouts shouting
  sing sings singing song cry cries crying scream screams screaming yell yells yelling
  speak speaks speaking say says saying talk talks talking answer answers answering
  reply replies replying whisper whispers whispering laugh laughs laughing laughter
  sob sobs sobbing groan groans groaning moan moans moaning cough coughs coughing
  whistle whistles whistling knock knocks knocking
  """)

fn is_sound(token: Token) -> Bool { sound_words.has(token.key) }

// What follows is about this sound, as in "calls in" or "voice drifts in", but not "singing".
fn is_main_sound(token: Token) -> Bool {
  is_sound(token) and (token.key == "sing" or not token.key.ends_with("ing"))
}
