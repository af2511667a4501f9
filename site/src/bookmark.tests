import ./helpers { waited }
import ./rules/helpers as rule_helpers { move }

test "a bookmark holds while the turns up to it do, and counts those that are left" {
  mark = Bookmark(waited(8), 5)
  (record, turn, left): (Record, Size?, Size) = each(
    (waited(9), 5, 5),
    (waited(5), 5, 5),
    (waited(8).with_turn(5, move("d7", "d6")), 5, 5),
    (waited(4), none, 4),
    (Record { ..waited(8), choices: [none, move("d7", "d6"), none, none, none, none] }, none, 1),
    (Record { ..waited(8), seed: 1 }, none, 0),
  )

  expect mark.turn_in(record) == turn and mark.turns_left_in(record) == left
}
