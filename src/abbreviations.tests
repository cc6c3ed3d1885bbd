// Names with a period in them, in whole scripts.
import server/scenarios { CommandResult, run_command }
import ./labels
import ./main { prints, with_tool }
import ./play { Play }

// Two people with the names `one` and `other` come, speak and go, in each style of label.
fn script_with(one: Str, other: Str, style: labels.Style) -> Text {
  note = " (aside)"
  speeches = ["Ann", "{one}", "{other}"].map(name => match style {
    :colon => "{name.upper_ascii()}{note}: Good day."
    :mixed_case => "{name}: Good day."
    :period => "{name.upper_ascii()}. Good day."
    :own_line => "{name.upper_ascii()}\nGood day."
  })

  "[Enter Ann, {one} and {other}]\n{speeches.join("\n")}\n[Exit]\n[{one} bows and exits]"
}

fn check_read_as_plain_names(one: Str, other: Str) {
  style = each(labels.Style.all)
  play = Play(script_with(one, other, style))
  expect play.roles[1..] == [one, other].map(name => name.replace(".", "").upper_ascii())
  expect play.beats == Play(script_with("Bob", "Cy", style)).beats and play.remarks.is_empty()
}

test "each known abbreviation is part of its name, in any style" {
  abbreviations = """
    Mr Mrs Ms Dr St Mme Mlle Prof Rev Capt Sgt Lt
    Col Gen Maj Lieut Cpl Pvt Adm Insp Det Gov Fr
    """
  abbreviation = each(abbreviations.words().list())
  check_read_as_plain_names("{abbreviation}. Smith", "{abbreviation}. Jones")
}

test "No. before digits is part of a name, in any style" {
  noun = each("Juror ", "Police Officer ", "")
  check_read_as_plain_names("{noun}No. 8", "{noun}No. 12")
}

test "a name goes on past its abbreviation" with scenarios {
  input = """
    [Enter Ann]
    Ann: Hi.
    [Enter Col. Pickering]
    Col. Pickering: Good morning to you.
    [Exit]
    [Enter Gen. Smith and Gen. Jones]
    Gen. Smith: Still here?
    [Exeunt]
    [Enter Juror No. 8 and Juror No. 9]
    Juror No. 8: Not guilty.
    [Exeunt]
    [Enter Ann and the Jurors]
    Ann: Thank you.
    [Exeunt]
    """
  expected = """
    Line  Speaker        On stage
       2  ANN            ANN
       4  COL PICKERING  ANN, COL PICKERING
       7  GEN SMITH      ANN, GEN SMITH, GEN JONES
      10  JUROR NO 8     JUROR NO 8, JUROR NO 9
      13  ANN            ANN, JUROR NO 8, JUROR NO 9
    """
  with_tool(() => {
    expect run_command("lines -", input: input) == prints(expected)
  })
}

test "a role that's numbered with No. is in its group, however that's spelled" {
  label = each("JUROR NO. 8", "JUROR NO.8", "JUROR No. 8", "JUROR NO 8")
  play = Play("JUDGE: Hi\nJUDGE: Hi\n{label}: Hi\n[Enter Juror No. 9]\n[Exit Juror No. 8]")
  expect play.roles == ["JUDGE", "JUROR NO 8", "JUROR NO 9"]
  expect play.names.roles_listed("Jurors") == [1, 2]
  expect play.names.roles_listed("Juror No. 8") == [1]
}

test "no is just a word unless digits follow its period" {
  play = Play("[Enter Ann and Bob]\nANN: Hi\nBOB: Hi\nNO. 8: Hi\n[Ann says no. Exit Bob]")
  expect play.beats.last_items(3).map(beat => beat.event)
    == [:business([0]), :business([1]), :exit([1])]
}

test "a label with an abbreviation that isn't listed is reported, in any case" {
  name = each("Brig. Stone", "J. R. Stone", "Maj.-Gen. Stone", "Old Msgr. de Vere", "No. Eight")
  line = "{each(name, name.upper_ascii())}{each("", " (aside)", " [aside]")}: Good day."
  usual = each("Ann", "ANN")
  expect Play("{usual}: Hi\n{line}\n{usual}: Hi\n{usual}: Hi").remarks == [(2, :like_a_label)]
}

test "check points to a label with an unknown abbreviation" with scenarios {
  input = """
    [Enter Ann]
    Ann: Hi.
    Brig. Stone: Good morning.
    Ann: Who said that?
    [Exit Ann]
    """
  expected = """
    line 3: looks like a label, but was read as dialogue
    """
  with_tool(() => {
    expect run_command("check -", input: input)
      == CommandResult { ..prints(expected), exit_code: 1 }
  })
}

test "a numbered label that doesn't start its line is reported" {
  expect Play("ANN: Well. JUROR NO. 8: Good day.").remarks == [(1, :like_a_label)]
}

test "a line of dialogue with a period and a colon isn't reported" {
  line = each("Yes. Listen: I know.", "No. Bob: stop.", "Paris. I said: go.", "Paris. Rome. Go.")
  usual = each("Ann", "ANN")
  expect Play("{usual}: Hi\n{line}").remarks.is_empty()
}
