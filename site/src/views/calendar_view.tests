import test_tabs { BrowserTab, css }
import ../helpers {
  gentles_choice, hatch_child, let_turns_pass, load_match, move_piece, opening, play_match, square,
  squares_with, two_players,
}
import ../rules/worlds { World }

with test_tabs

fn posted_terms(tab: BrowserTab) -> List<Text> {
  List.filled_by(5, index => tab.texts(css(".era-{index} .terms > span")).join("; "))
}

test "the calendar posts each age's terms" {
  expect posted_terms(two_players("Pangaea")) == [
    "24 food for each herd",
    "Floods the marsh; 22 food for each herd",
    "Floods the plains; Sizes over 4 starve; 20 food for each herd",
    "Scales freeze; Sizes over 3 starve; 18 food for each herd",
    "Floods the hills; Scales freeze; Sizes over 2 starve; 16 food for each herd",
  ]
  expect posted_terms(two_players("Tethys")) == [
    "Floods the marsh; 24 food for each herd",
    "Floods the plains; Sizes over 4 starve; 22 food for each herd",
    "Sizes over 4 starve; 20 food for each herd",
    "Floods the hills; Scales freeze; Sizes over 3 starve; 18 food for each herd",
    "Scales freeze; Sizes over 2 starve; 17 food for each herd",
  ]
  expect posted_terms(two_players("Gondwana")) == [
    "22 food for each herd",
    "Floods the marsh; Scales freeze; Sizes over 4 starve; 20 food for each herd",
    "Scales freeze; Sizes over 3 starve; 18 food for each herd",
    "Floods the plains; Scales freeze; Sizes over 3 starve; 17 food for each herd",
    "Floods the hills; Scales freeze; Sizes over 2 starve; 16 food for each herd",
  ]
}

test "each age's map shows the land that it leaves" {
  (world, sunk) =
    each(("Pangaea", [0, 1, 2, 2, 3]), ("Tethys", [1, 2, 2, 3, 3]), ("Gondwana", [0, 1, 1, 2, 3]))
  tab = two_players(world)
  expect tab.texts(css(".age strong"))
    == ["Triassic", "Jurassic", "Cretaceous", "Impact", "Paleogene"]
  expect List.filled_by(5, index => tab.count(css(".era-{index} .sunk"))) == sunk
}

test "it counts down each side's turns" {
  tab = two_players()
  let_turns_pass(tab, 3)
  expect tab.texts(css(".era-0 .countdown")) == ["4 turns left"]
  let_turns_pass(tab, 6)
  expect tab.texts(css(".era-0 .countdown")) == ["Last turn"]
  let_turns_pass(tab, 1)
  expect tab.texts(css(".era-1 .countdown")) == ["5 turns left"]
    and tab.is_disabled(css(".age.era-0"))
}

test "the animals that are warned of a flood are the ones that it takes" {
  tab = two_players()
  move_piece(tab, "d1", "d2")
  move_piece(tab, "f7", "f6")
  expect tab.count(css(".piece .cause")) == 0 and tab.count(css(".sinking")) == 0
  let_turns_pass(tab, 17)
  expect squares_with(tab, ".piece:has(.drowned)") == "b1 b7 d7 f1"
  expect tab.count(css(".sinking")) == 1 and tab.count(css(".sinking.marsh")) == 1
  tab.click(square("b7"))
  expect tab.is_visible("Drowns as the Jurassic ends, as things stand.")
  let_turns_pass(tab, 1)
  expect squares_with(tab, ".piece") == "d2 f6"
  expect tab.count(css(".board .sunk")) == 1 and tab.is_visible("b1, water")
}

test "a later age can be previewed, until the next turn" {
  tab = two_players()
  move_piece(tab, "d1", "d2")
  let_turns_pass(tab, 1)
  hatch_child(tab, "d2", "more_plumage", "d3")
  let_turns_pass(tab, 1)
  hatch_child(tab, "d2", "smaller", "c3")
  tab.click(css(".age.era-3"))
  expect tab.is_visible("Looking ahead to the end of the Impact.")
  expect squares_with(tab, ".piece:has(.frozen)") == "c3"
  expect squares_with(tab, ".piece:has(.starved)") == "d3"
  let_turns_pass(tab, 1)
  expect tab.count(css(".piece .cause")) == 0
}

test "a preview ends when its age or the present one is picked" {
  tab = two_players()
  tab.click(css(".age.era-1"))
  expect tab.texts(css(".prompt p")) == ["Looking ahead to the end of the Jurassic."]
  expect squares_with(tab, ".piece:has(.drowned)") == opening
  expect tab.texts(css(".food")) == ["Eats 0 of 22 food", "Eats 0 of 22 food"]
  tab.click(css(".age.era-{each(1, 0)}"))
  expect tab.texts(css(".prompt p")) == ["Indigo to play. Pick one of your animals."]
  expect tab.count(css(".piece .cause")) == 0
  expect tab.texts(css(".food")) == ["Eats 12 of 24 food", "Eats 12 of 24 food"]
}

// An animal as its square's label describes it.
data Sighting { square: Text, ground: Text, side: Text, size: Int, plumage: Text }

fn number_after(text: Str, words: Str) -> Int? {
  rest = try text.cut_text(words).1
  rest[..1].to_int()
}

// Pieces are drawn from the oldest to the youngest.
fn sightings(tab: BrowserTab) -> List<Sighting> {
  var found = List<Sighting>(), selector = ".piece:not(.piece + .piece)"
  for _ in 0..tab.count(css(".piece")) {
    name = tab.attribute(css(selector), "data-square") else panic("a piece has no square")
    label = tab.attribute(square(name), "aria-label") else panic("a square has no label")
    bare = label.replace(",", "").replace(":", "")
    [_, ground, side, _, "size", size, "stride", _, plumage, ..] =
      bare.words().list() else panic("the label has no animal")
    found.push(Sighting {
      square: name,
      ground,
      side,
      size: size.to_int() else panic("not a size"),
      plumage,
    })

    selector = ".piece[data-square={name}] + .piece"
  }

  found
}

// What a player would work out from the words on the calendar, up to the age that's ending.
fn fates_by_the_book(animals: [Sighting], terms: [Text]) -> List<Text> {
  latest = terms[terms.size - 1]
  food =
    latest.words().list().filter_map(word => word.to_int()).last() else panic("no food is posted")
  var fates: List<Text> = animals.map(one => {
    is_flooded = one.ground == "water" or terms.any(it => it.contains("Floods the {one.ground}"))
    if is_flooded and one.plumage != "flight" { return "drowned" }
    if latest.contains("Scales freeze") and one.plumage == "scales" { return "frozen" }
    if one.size > (number_after(latest, "Sizes over ") else 5) { "starved" } else { "lives" }
  })

  for side in ["Indigo", "Rust"] {
    var herd = List
      .filled_by(animals.size, at => at)
      .filter(at => animals[at].side == side and fates[at] == "lives")
    herd.sort_by(at => -animals[at].size)
    while herd.sum(at => animals[at].size) > food { fates[herd.remove(0)] = "starved" }
  }

  fates
}

test "in every age of every world, the warnings and the deaths follow the posted words" {
  set_time_limit(120s)
  whole = play_match(each(World.all), gentles_choice)
  for index in 0..5 {
    tab = load_match(whole.cut(10 * index + 9))
    animals = sightings(tab)
    fates = fates_by_the_book(animals, posted_terms(tab)[..index + 1])
    var living = List<Text>()
    for at, one in animals {
      if fates[at] == "lives" { living.push(one.square) }
      for cause in ["drowned", "frozen", "starved"] {
        expect tab.count(css(".piece[data-square={one.square}] .{cause}"))
          == Int(fates[at] == cause)
        warning = css("button[data-square={one.square}][aria-label$={cause}]")
        expect tab.count(warning) == Int(fates[at] == cause)
      }
    }

    let_turns_pass(tab, 1)
    expect squares_with(tab, ".piece") == living.sorted().join(" ")
    tab.close()
  }
}
