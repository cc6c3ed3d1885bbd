// Reads a whole script into its roles and beats.
import ./cuts
import ./directions
import ./layout { Piece }
import ./names { Names }
import ./script { Beat, Event, Role }
import ./stage { Place }
import ./words

// Text that may not have been read as its author meant.
pub table Remark   | message: Str {
  no_speaker       | "text with no speaker, not counted"
  like_a_label     | "looks like a label, but was read as dialogue"
  like_a_direction | "looks like a direction, but moves nobody without [ ]"
  unnamed_entrance | "can't tell who enters"
  open_parenthesis | "this ( isn't closed on its line, so its words are counted as spoken"
}

pub data Play {
  roles: List<Text>,
  names: Names,
  beats: List<Beat>,
  headings: Map<Size, Text>,  // by the position of their beats
  remarks: List<(Size, Remark)>,  // with their lines
  cut: List<Role> = [],  // These need no actor, and their words have been taken out of `beats`.
}

// The play with these roles cut, lines and all.
pub fn Play.without(take self, cut: [Role]) -> Play {
  beats = cuts.without_lines(@beats, @roles.size, cut)
  Play { ..self, beats, cut }
}

// The latest label. `is_pending` is true until it has a beat.
data Speech { line: Size, speakers: List<Role>, is_offstage: Bool, is_pending: Bool = true }

type Reader {
  names: Names,
  beats: List<Beat> = [],
  headings: Map<Size, Text> = Map(),
  remarks: List<(Size, Remark)> = [],
  speech: Speech? = none,
  places: List<Place> = [],  // where each role is after the latest beat
  soloist: Role? = none,     // This role has just spoken on stage, and nothing has happened since.
}

fn Reader.record(edit self, take beat: Beat) {
  @places.grow_to(@names.roles.size, :away)
  for role, edit place in @places { place = place.after(beat.event, role) }
  @beats.push(beat)
}

fn Speech.soloist(self) -> Role? {
  if not @is_offstage and @speakers is [role] { role } else { none }
}

fn Reader.speak(edit self, line: Size, count: Size) {
  edit speech = @speech else {
    // Whatever comes before the play begins is its title page.
    if not @beats.is_empty() { @remarks.push((line, :no_speaker)) }
    return
  }

  event: Event = if speech.is_offstage { :voice(speech.speakers) } else { :speech(speech.speakers) }
  speech.is_pending = false
  @soloist = speech.soloist()
  @record(Beat { line, event, words: count, label_line: speech.line })
}

// A label with no words, as in "ANN: ...", still shows that its speaker is there.
fn Reader.finish_pending(edit self) {
  if @speech is some(speech) and speech.is_pending { @speak(speech.line, 0) }
}

// Where a note stands if it comes next.
fn Speech.note_position(self, has_brackets: Bool) -> directions.NotePosition {
  if not @is_pending { return :within_speech }
  if has_brackets { :brackets_by_label(@speakers) } else { :parentheses_by_label }
}

// Applies a note that says where the speaker is, and returns whether that's all that it says.
fn Reader.place_speaker(edit self, line: Size, note: Str, has_brackets: Bool) -> Bool {
  edit speech = @speech else return false
  if directions.is_mark(@names, note, speech.note_position(has_brackets)) {
    speech.is_offstage = true
    @soloist = none
    return true
  }

  entrance = directions.own_entrance(@names, note) else return false

  // "Entering the figures" is no entrance, and nor is "returning" for someone who is on already.
  is_on = speech.speakers.any(role => @places.get(role)?.is_present() == true)
  is_plain = not entrance.has_object and (entrance.says_enter or not is_on)
  if not speech.is_offstage and not (speech.is_pending and is_plain) { return false }
  speech.is_offstage = false
  @record(Beat { line, event: :entrance(speech.speakers) })
  entrance.says_enter and entrance.is_whole
}

fn Reader.direct(edit self, line: Size, direction: Str) {
  if names.is_definition(direction) or @place_speaker(line, direction, has_brackets: true) {
    return
  }

  for event in directions.interpret(edit @names, direction, @soloist, @places) {
    if event is not :entrance(_) { @finish_pending() }
    if event is :unnamed_entrance { @remarks.push((line, :unnamed_entrance)) }
    @record(Beat { line, event })
    @soloist = none
  }
}

fn reads_like_direction(note: Str) -> Bool {
  words.split(note).any(token => token.key is "enter" | "enters" | "exit" | "exits" | "exeunt")
}

fn Reader.add(edit self, piece: Piece) {
  line = piece.line
  match piece.content {
    :heading(heading) => {
      @finish_pending()
      @speech = none
      @soloist = none
      @headings[@beats.size] = heading
      @record(Beat { line, event: :new_scene })
    }
    :title(title) => for event in directions.interpret_title(@names, title) {
      @record(Beat { line, event })
    }
    :label(label) => {
      @finish_pending()
      speech = Speech {
        line,
        speakers: @names.speakers(label),
        is_offstage: names.voice_owner(label) is not none,
      }

      @soloist = speech.soloist()
      @speech = speech
    }
    :dialogue(count) => @speak(line, count)
    :direction(direction) => @direct(line, direction)
    :note(note) => {
      earlier = @beats.size
      if @place_speaker(line, note, has_brackets: false) { return }
      has_moved_speaker = @beats.size > earlier
      if directions.may_bring_on_a_role(@names, note)
          or (reads_like_direction(note) and not has_moved_speaker) {
        @remarks.push((line, :like_a_direction))
      }
    }
    :label_lookalike(name) => if not @names.speakers(name).is_empty() {
      @remarks.push((line, :like_a_label))
    }
    :open_parenthesis => if @speech is not none { @remarks.push((line, :open_parenthesis)) }
    :unreadable_label => @remarks.push((line, :like_a_label))
    :direction_lookalike => @remarks.push((line, :like_a_direction))
  }
}

// The directions are read once just for their silent roles. Otherwise one that's first recognized
// late in the play would be missed in the earlier directions that name it.
fn find_names(pieces: [Piece]) -> Names {
  var found = Names(pieces)
  for piece in pieces {
    if piece.content is :direction(text) and not names.is_definition(text) {
      _ = directions.interpret(edit found, text)
    }
  }

  found
}

pub fn Play.new(text: Str) -> Play {
  pieces = layout.cut(text.trim_prefix("\u{feff}"))
  var reader = Reader { names: find_names(pieces) }
  for piece in pieces { reader.add(piece) }
  reader.finish_pending()
  Play {
    roles: reader.names.roles,
    names: reader.names,
    beats: reader.beats,
    headings: reader.headings,
    remarks: Set.of(reader.remarks).keys(),
  }
}
