import ./company_file
import ./play { Play }

const ann = 0
const bob = 1
const cy = 2

// Ann and Bob meet, and Cy enters two words after Ann has left.
fn check_file(text: Str, gap: Size) {
  parsed = Play("ANN: a\nBOB: b [Exit Ann] c d [Exit Bob] [Enter Cy]\nCY: e")
  check(company_file.read(text, parsed.names), tracks.of_every_role(parsed.beats, 3), gap)
}

test "a plays that can't be obeyed is found, with the reason" {
  (line, expected) = each(
    ("Tom: plays Bob", Obstacle.taken(bob, 1)),
    ("Tom: never Cy, Ann; plays Cy", Obstacle.barred(cy)),
    ("Tom: at most 1; plays Ann, Cy", Obstacle.too_many),
    ("Tom: plays Cy, Ann", Obstacle.clash(ann, cy)),
  )
  expect check_file("Kim\nSam: plays Bob\n{line}", 3) fails Contradiction { member: 2, obstacle }
    and obstacle == expected
}

test "two roles that meet can't be fixed on one actor, even with no gap" {
  expect check_file("Tom: plays Ann, Bob", 0) fails Contradiction { obstacle: :clash(0, 1), .. }
}

test "plays may go beyond only, and use all of the limit and the gap" {
  expect check_file("Tom: plays Ann, Cy, Ann; only Bob; at most 2\nKim: only Ann", 2) succeeds
}
