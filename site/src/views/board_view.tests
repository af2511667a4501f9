import test_tabs { BoundingBox, css, open_tab, wait }
import ../helpers {
  hatch_child, is_inside, least_line_height, let_turns_pass, load_on_desktop, load_on_phone,
  move_piece, square, squares_with, two_players, waited,
}

with test_tabs

// A tab can't read the screen's pixels, so this goes by the order in which things are drawn.
test "a possible prey's size is drawn over its ring, and whole inside its square" {
  set_time_limit(120s)
  (width, height) = each((1280, 850), (390, 800))
  tab = two_players()
  tab.set_reduced_motion(true)
  tab.resize(width, height)
  move_piece(tab, "d1", "d2")
  hatch_child(tab, "d7", "smaller", "d6")
  for (from, to) in [("d2", "d3"), ("d6", "d5"), ("d3", "d4")] { move_piece(tab, from, to) }
  let_turns_pass(tab, 1)
  tab.click(square("d4"))
  wait(1s)
  expect squares_with(tab, ".target.occupied") == "d5"
  size = css(".squares ~ .animals .piece[data-square=d5] text")
  expect tab.texts(size) == ["3"]
  expect is_inside(tab.bounding_box(size), tab.bounding_box(square("d5")))
  tab.click(square("d5"))
  expect squares_with(tab, ".piece.rust") == "b7 d7 f7"
}

test "on a phone, the board's own labels can be read" {
  tab = open_tab("/")
  tab.resize(390, 800)
  for box in tab.bounding_boxes(css(".board text")) { expect box.height >= least_line_height }
}

fn center(box: BoundingBox) -> (F64, F64) { (box.x + box.width / 2.0, box.y + box.height / 2.0) }

test "the buttons and the animals lie on the picture's squares" {
  set_time_limit(120s)
  tab = if each(false, true) { load_on_phone(waited(0)) } else { load_on_desktop(waited(0)) }
  tab.set_reduced_motion(true)

  // These end near opposite corners, where a slip in the frame would be greatest.
  for (from, to) in [("b1", "a2"), ("f7", "g6")] {
    move_piece(tab, from, to)
    wait(1s)
    button = tab.bounding_box(square(to))
    (x, y) = center(button)
    (patch_x, patch_y) = center(tab.bounding_box(css(".tracks rect")))
    (shadow_x, _) = center(tab.bounding_box(css(".piece[data-square={to}] .shadow")))
    expect [patch_x - x, patch_y - y, shadow_x - x].all(slip => slip.abs() < 0.5)
    expect is_inside(tab.bounding_box(css(".piece[data-square={to}] .shadow")), button)
  }
}
