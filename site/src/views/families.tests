import test_tabs { BrowserTab, becomes_true, css, role, wait }
import ../art/silhouette { Form }
import ../helpers {
  hatch_child, let_turns_pass, load_match, move_piece, opening, save_elsewhere, squares_with,
  two_players, waited,
}
import ../record { Record }
import ../rules/helpers as rule_helpers { hatch }
import ../rules/position { Play }

with test_tabs

// Indigo breeds two generations on dry ground, and everyone else drowns as the Jurassic ends.
pub fn short_match() -> BrowserTab {
  tab = two_players()
  tab.set_frame_rate(4)
  hatch_child(tab, "d1", "smaller", "d2")
  hatch_child(tab, "b7", "bigger", "b6")
  hatch_child(tab, "d2", "more_plumage", "d3")
  let_turns_pass(tab, 1)
  hatch_child(tab, "d1", "longer_stride", "e1")
  let_turns_pass(tab, 15)
  tab
}

test "a match ends with the verdict and both trees" {
  tab = short_match()
  expect tab.is_disabled("Wait")
  wait(6s)
  expect tab.texts(css("dialog h2")) == ["Indigo wins, with 2 survivors to 0."]
  expect tab.texts(css(".summary p"))
    == ["2 alive of 6 born, in 3 generations", "0 alive of 4 born, in 2 generations"]
  expect tab.texts(css(".indigo .member"))[2..]
    == ["Founder", "Smaller", "Feathers", "Longer stride"]
  expect tab.texts(css(".rust .member"))[2..] == ["Founder", "Bigger"]
  expect tab.texts(css(".rust .band")) == ["Triassic", "Jurassic"]
  expect tab.texts(css(".member:not(.dead)")) == ["Smaller", "Feathers"]
  expect tab.count(css(".member .drowned")) == 8
  expect tab.is_visible(role(:img, "Raptor (size 3, stride 1, feathers): alive"))
}

test "a branch joins each child to its own parent" {
  tab = short_match()
  wait(6s)

  // Six columns share 310 units, and the middle founder stands over the third and fourth.
  expect tab.attribute(css(".member", text: "Longer stride"), "transform")
    == "translate(216.8 132.0)"
  expect tab.count(css(`.indigo .branch[d^="M191.0 18.0"][d$="L216.8 132.0"]`)) == 1
  expect tab.count(css(`.indigo .branch[d^="M191.0 18.0"]`)) == 2
  expect tab.count(css(".indigo .branch")) == 3
}

test "a child in the tree settles into its own silhouette" {
  tab = short_match()
  wait(6s)
  raptor = Form { size: 3.0, stride: 1.0, plumage: 1.0 }
  expect tab.attribute(css(".member[aria-label^=Raptor] .hide"), "d") == raptor.silhouette().body
}

test "Play again leads to a new match" {
  tab = short_match()
  wait(4s)
  for button in ["Play again", "Begin"] { tab.click(button) }
  expect squares_with(tab, ".piece") == opening and tab.count(css("dialog")) == 0
}

test "the trees stay away if the last turn is taken back" {
  tab = short_match()
  tab.click("Undo")
  wait(6s)
  expect tab.count(css("dialog")) == 0
  tab.click("Family trees")
  expect tab.texts(css("dialog h2")) == ["The families so far"]
}

test "a match that ends while the rules are open still ends with the trees" {
  tab = short_match()
  tab.click("How to play")
  wait(6s)
  tab.click("Got it")
  wait(6s)
  expect tab.count(css(".tree")) == 2
}

test "the ending waits for any dialog, and follows it unless a new match has begun" {
  (opener, closer) =
    each(("How to play", "Got it"), ("New match", "Cancel"), ("New match", "Begin"))

  // Indigo's founders drown after the reply that Rust is about to make.
  tab = load_match(waited(19, opponent: :gentle))
  tab.set_frame_rate(2)
  wait(each(0s, 2s))
  tab.click(opener)
  wait(each(1s, 10s))
  expect tab.is_visible(role(:dialog, opener))
  tab.click(closer)
  wait(6s)
  expect tab.count(css(".tree")) == if closer == "Begin" { 0 } else { 2 }
}

test "trees that were open as the match ended stay closed once they're dismissed" {
  tab = short_match()
  tab.click("Family trees")
  wait(6s)
  tab.click("Back to the board")
  wait(6s)
  expect tab.count(css("dialog")) == 0
}

test "Rust can win, and equal herds draw" {
  tab = two_players()
  let_turns_pass(tab, 20)
  expect tab.is_visible("A draw, with 0 survivors each.")
  tab.click("Undo")
  move_piece(tab, "d7", "d6")
  expect tab.is_visible("Rust wins, with 1 survivor to 0.")
}

test "a child in the tree melts out of its own parent's silhouette" {
  tab = short_match()
  tab.set_frame_rate(30)
  raptor = ".member[aria-label^=Raptor]"
  tab.click("Family trees")
  expect becomes_true(2s, () => tab.count(css(raptor)) == 1)
  early_plumes = tab.attribute(css("{raptor} .halo"), "d")
  early_scale = tab.attribute(css("{raptor} .creature"), "transform")
  wait(1s)

  // It has feathers that its parent lacks. It's the same size as that parent, unlike the founder.
  expect tab.attribute(css("{raptor} .halo"), "d") != early_plumes
  expect tab.attribute(css("{raptor} .creature"), "transform") == early_scale
}

test "each family's emblem runs through its own longest line" {
  tab = short_match()
  tab.click("Family trees")
  for (side, size, plumage) in [("rust", 5.0, 0.0), ("indigo", 3.0, 1.0)] {
    outline = Form { size, stride: 1.0, plumage }.silhouette().body
    expect becomes_true(6s, () => tab.attribute(css("dialog .{side} .morph .hide"), "d") == outline)
  }
}

test "the trees and the notes tell the four ways to die apart" {
  tab = two_players("Gondwana")
  tab.set_frame_rate(4)
  for (from, to) in [("d1", "d2"), ("d7", "d6"), ("d2", "d3")] { move_piece(tab, from, to) }
  hatch_child(tab, "d6", "smaller", "d5")
  hatch_child(tab, "d3", "more_plumage", "d4")
  let_turns_pass(tab, 1)
  move_piece(tab, "d4", "d5")
  hatch_child(tab, "f7", "bigger", "f6")
  let_turns_pass(tab, 2)
  expect tab.texts(css(".title-card strong")) == ["The Triassic ends"]
  for nest in ["c3", "c4", "e4"] {
    hatch_child(tab, "d3", "more_plumage", nest)
    let_turns_pass(tab, 1)
  }

  let_turns_pass(tab, 1)
  hatch_child(tab, "d6", "more_plumage", "e6")
  let_turns_pass(tab, 12)
  expect tab.texts(css(".toll")) == [
    "The Cretaceous ended. Indigo: 4 starved. Rust: 1 starved.",
    "The Jurassic ended. Indigo: 1 drowned, 2 frozen. Rust: 1 drowned, 3 frozen.",
    "The Triassic ended. Every animal survived.",
  ]

  wait(8s)
  causes = ["taken", "drowned", "frozen", "starved"]
  expect causes.map(cause => tab.count(css(".indigo .member .{cause}"))) == [0, 1, 2, 4]
  expect causes.map(cause => tab.count(css(".rust .member .{cause}"))) == [1, 1, 3, 1]
  expect tab.is_visible(role(:img, "Prowler (size 3, stride 1, scales): taken"))
}

test "the trees and the notes name a trait that's gained and then lost" {
  tab = two_players()
  tab.set_frame_rate(4)
  hatch_child(tab, "d1", "more_plumage", "d2")
  hatch_child(tab, "d7", "longer_stride", "d6")
  hatch_child(tab, "d2", "less_plumage", "d3")
  hatch_child(tab, "d6", "shorter_stride", "d5")
  expect tab.texts(css("#notes p"))[..3] == [
    "Rust Brute hatched on d5: shorter stride.",
    "Indigo Brute hatched on d3: no feathers.",
    "Rust Brute hatched on d6: longer stride.",
  ]

  tab.click("Family trees")
  wait(3s)
  expect tab.texts(css(".indigo .member"))[3..] == ["Feathers", "No feathers"]
  expect tab.texts(css(".rust .member"))[3..] == ["Longer stride", "Shorter stride"]
  expect tab.texts(css(".summary p")) == List.filled(2, "5 alive of 5 born, in 3 generations")
}

test "with motion reduced, an emblem shows a child that hatches while the trees are open" {
  tab = load_match(Record { opponent: :keen })
  tab.set_reduced_motion(true)
  tab.click("Wait")
  tab.click("Family trees")
  founder = tab.attribute(css("dialog .rust .morph .halo"), "d")
  wait(3s)
  expect tab.texts(css(".rust .summary p")) == ["4 alive of 4 born, in 2 generations"]
  expect tab.attribute(css("dialog .rust .morph .halo"), "d") != founder
}

test "with motion reduced, open trees and their emblem follow a line as it grows or shrinks" {
  set_time_limit(120s)
  (before, after) = (each(0..3), each(0..3))
  tab = load_match(dwindling_line(before))
  tab.set_reduced_motion(true)
  tab.click("Family trees")
  save_elsewhere(tab, dwindling_line(after))
  wait(100ms)
  youngest = Form { size: F64(4 - after), stride: 1.0, plumage: 0.0 }
  expect tab.count(css(".indigo .member")) == 3 + after
  expect tab.attribute(css("dialog .indigo .morph .hide"), "d") == youngest.silhouette().body
}

// Each of Indigo's children is a size smaller than the one before.
pub fn dwindling_line(children: Int) -> Record {
  choices: List<Play?> = [hatch("d1", :smaller, "d2"), none, hatch("d2", :smaller, "d3"), none]
  Record { opponent: none, choices: choices[..2 * children] }
}
