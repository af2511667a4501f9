import random
import test_tabs { BrowserTab, css, open_tab }
import ../helpers {
  gentles_choice, hatch_child, load_match, play_match, save_elsewhere, square, squares_with,
}
import ../record { Record }
import ../rules/board { Side }
import ../rules/helpers as rule_helpers { hatch, waits }
import ../rules/history { History, replay }
import ../rules/position { Play }
import ../rules/worlds { World }
import ../words { dies }

with test_tabs

// Indigo eats 20 of the Triassic's 24 food. Its founders stand on the marsh, which floods next.
fn hungry_herd() -> BrowserTab {
  load_match(Record {
    opponent: none,
    choices: [hatch("b1", :longer_stride, "b2"), none, hatch("f1", :longer_stride, "e2"), none],
  })
}

test "an animal that's about to starve isn't shown surviving a later age" {
  tab = hungry_herd()
  hatch_child(tab, "d1", "bigger", "d2")
  tab.click(square("d2"))
  tab.click(css(".age.era-{each(0..5)}"))
  expect squares_with(tab, ".piece:has(.starved)") == "d2"
  expect tab.texts(css(".doom")) == ["Starves as the Triassic ends, as things stand."]
}

test "a child that its herd can't feed isn't promised two more ages" {
  tab = hungry_herd()
  tab.click(square("d1"))
  expect tab.texts(css("[data-mutation=bigger] small")) == ["Starves in the Triassic"]
}

// Gentle plays up to the age, and then four plays are drawn at random. Most plays are hatchings, so
// the herds often outgrow their food.
fn crowded_match(world: World, age_index: Int) -> List<Play?> {
  var rng = random.new(age_index)
  whole = play_match(world, position => {
    if position.age_index() < age_index { return gentles_choice(position) }
    plays = position.plays()
    plays.get(rng.below(plays.size + 1))
  })

  whole.choices[..10 * age_index + 4]
}

// What really comes of these turns, if both sides then wait until the match is over.
fn waited_out(world: World, choices: [Play?]) -> History { replay(world, choices + waits(50)) }

fn death_of(history: History, id: Size) -> (Int, Age, extinction.Cause)? {
  for report in history.reports {
    extinction = report.extinction else continue
    death = extinction.deaths.first_where(it => it.animal.id == id) else continue
    return (report.turn, extinction.age, death.cause)
  }

  none
}

test "a preview marks just those who'd die by then, with the real age and cause" {
  set_time_limit(120s)
  world = each(World.all)
  choices = crowded_match(world, each(0..5))
  (now, future) = (replay(world, choices).position, waited_out(world, choices))
  tab = load_match(Record { world, opponent: none, choices })
  for index in now.age_index()..future.position.age_index() {
    tab.click(css(".age.era-{index}"))
    for animal in now.board.animals {
      name = animal.square.name()
      tab.click(square(name))
      if death_of(future, animal.id) is some((turn, age, cause)) and turn <= 10 * index + 10 {
        expect tab.count(css(".piece[data-square={name}] .{cause.name}")) == 1
        expect tab.is_visible("{dies(cause)} as the {age.name} ends, as things stand.")
      } else {
        expect tab.count(css(".piece[data-square={name}] .cause")) == 0
        expect not tab.has_text(css(".inspector"), "as things stand")
      }

      tab.press("escape")
    }
  }
}

test "a gauge counts those who'd really come to the food, and is red just if one would go hungry" {
  set_time_limit(120s)
  world = each(World.all)
  choices = crowded_match(world, each(0..5))
  (now, future) = (replay(world, choices).position, waited_out(world, choices))
  tab = load_match(Record { world, opponent: none, choices })
  for index in now.age_index()..future.position.age_index() {
    (shown, last_turn) = (now.calendar[index], 10 * index + 10)
    tab.click(css(".age.era-{index}"))
    for side in Side.all {
      var fed = 0, hungry = 0
      for animal in now.board.herd(side) {
        size = animal.body.size
        match death_of(future, animal.id) {
          some((turn, _, :starved)) if turn == last_turn and size <= shown.largest => hungry += size
          some((turn, _, _)) if turn <= last_turn => {}
          else => fed += size
        }
      }

      expect tab.texts(css(".{side.name} .food")) == ["Eats {fed + hungry} of {shown.food} food"]
      expect tab.count(css(".{side.name} .short")) == Int(hungry > 0)
    }
  }
}

test "a child's card tells how it would really end, and promises every age only to a flier" {
  set_time_limit(120s)
  world = each(World.all)
  choices = crowded_match(world, each(0..5))
  now = replay(world, choices).position
  tab = load_match(Record { world, opponent: none, choices })
  for parent in now.board.herd(now.mover()) {
    tab.click(square(parent.square.name()))
    for play in now.plays().filter(it => it.from == parent.square) {
      mutation = play.mutation else continue
      future = waited_out(world, choices + [play])
      is_flier = future.lives[now.next_id].body.plumage == :flight
      card = tab.texts(css("[data-mutation={mutation.name}] small"))
      match death_of(future, now.next_id) {
        some((_, _, :drowned)) => expect card != ["Fits every age"]
        some((_, age, cause)) => expect card == ["{dies(cause)} in the {age.name}"]
        none if future.position.turn < 50 => {}
        none => expect card == [if is_flier { "Fits every age" } else { "Fits on high ground" }]
      }
    }
  }
}

test "a preview is dropped if another tab plays past its age" {
  tab = hungry_herd()
  tab.click(css(".age.era-1"))
  later = Record { opponent: none, choices: crowded_match(:pangaea, 4) }
  save_elsewhere(tab, later)
  expect tab.screen() == open_tab("/").screen()
}
