import json
import test_tabs { BoundingBox, BrowserTab, css, open_blank_tab, open_tab }
import ./opponent/search { Skill, decide }
import ./record { Record }
import ./rules/helpers as rule_helpers { hatch, waits }
import ./rules/position { Play, Position }
import ./rules/worlds { World }

pub fn square(name: Str) -> Text { css("button[data-square={name}]") }

pub fn move_piece(tab: BrowserTab, from: Str, to: Str) {
  tab.click(square(from))
  tab.click(square(to))
}

// The names of the squares that have an element like this, such as "a1 b2".
pub fn squares_with(tab: BrowserTab, selector: Str) -> Text {
  var found = List<Text>()
  for column in "abcdefg".chars {
    for row in 1..=7 {
      if tab.count(css("{selector}[data-square={column}{row}]")) > 0 { found.push("{column}{row}") }
    }
  }

  found.join(" ")
}

// Where the founders begin, as squares_with gives it.
pub const opening = "b1 b7 d1 d7 f1 f7"

pub fn egg(mutation: Str) -> Text { css("button[data-mutation={mutation}]") }

pub fn hatch_child(tab: BrowserTab, from: Str, mutation: Str, to: Str) {
  tab.click(square(from))
  tab.click(egg(mutation))
  tab.click(square(to))
}

pub fn begin(tab: BrowserTab, world: Str, opponent: Str, side: Str? = none) {
  tab.click("New match")
  tab.click(world)
  tab.click(opponent)
  if side is some(title) { tab.click(title) }
  tab.click("Begin")
}

// A match in which the test plays both sides.
pub fn two_players(world: Str = "Pangaea") -> BrowserTab {
  tab = open_tab("/")
  begin(tab, world, "A friend")
  tab
}

pub fn let_turns_pass(tab: BrowserTab, turns: Int) {
  for _ in 0..turns { tab.click("Wait") }
}

pub fn saved_match(tab: BrowserTab) -> Record {
  text = tab.stored(:local, "match") else panic("no match is saved")
  json.try_decode<Record>(text) else panic("the saved match can't be read")
}

// Saves a match as another tab would. A tab that's frozen doesn't hear of it, and falls behind.
pub fn save_elsewhere(tab: BrowserTab, record: Record, is_heard: Bool = true) {
  tab.store(:local, "match", json.encode(record), is_heard: is_heard)
}

// Opens the page on any saved text, such as an earlier version's or a damaged one.
pub fn load_text(saved: Str) -> BrowserTab {
  tab = open_tab("/")
  tab.store(:local, "match", saved)
  tab.reload()
  tab
}

pub fn load_match(record: Record) -> BrowserTab { load_text(json.encode(record)) }

pub fn load_on_desktop(record: Record) -> BrowserTab {
  tab = load_match(record)
  tab.resize(1280, 850)
  tab
}

pub fn load_on_phone(record: Record) -> BrowserTab {
  tab = open_blank_tab()
  tab.add_touch_screen()
  save_elsewhere(tab, record)
  tab.visit("/")
  tab.resize(390, 800)
  tab
}

pub fn window_of(width: Int, height: Int) -> BoundingBox {
  BoundingBox { x: 0.0, y: 0.0, width: F64(width), height: F64(height) }
}

// This is the height of a line of 10-pixel type.
pub const least_line_height = 11.5

pub fn is_inside(inner: BoundingBox, outer: BoundingBox) -> Bool {
  outer.x <= inner.x <= outer.x + outer.width - inner.width
    and outer.y <= inner.y <= outer.y + outer.height - inner.height
}

// A match on Pangaea of nothing but waits. Everyone has drowned after twenty.
pub fn waited(turns: Int, opponent: Skill? = none) -> Record {
  Record { opponent, choices: waits(turns) }
}

// A whole match between friends, with every turn chosen in this way.
pub fn play_match(world: World, choose: fn(Position) -> Play?) -> Record {
  var position = world.opening(), choices = List<Play?>()
  while not position.is_over() {
    choice = choose(position)
    position = position.after(choice)
    choices.push(choice)
  }

  Record { world, opponent: none, choices }
}

pub fn gentles_choice(position: Position) -> Play? { decide(position, :gentle, 1).choice }

// Indigo hatches a child on g2, and then both sides wait. Only that child outlives the Jurassic.
pub fn finished_match() -> Record {
  first: List<Play?> = [hatch("f1", :smaller, "g2")]
  Record { world: :tethys, opponent: none, choices: first + waits(19) }
}

pub fn go_to_turn(tab: BrowserTab, turn: Int) { tab.type("Shown turn", "{turn}") }

pub fn try_from(tab: BrowserTab, turn: Int) {
  go_to_turn(tab, turn)
  tab.click("Try from here")
}
