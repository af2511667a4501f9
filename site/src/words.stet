// What the page calls things, and how it tells of what has happened.
import ./rules/board { Animal, Side }
import ./rules/body { Body, Mutation, Plumage, Weight }
import ./rules/extinction { Cause }
import ./rules/history { Extinction, Life, Report }
import ./rules/position { Position }

pub fn species(body: Body) -> Str { species_of(body.plumage, body.size) }

table species_of(plumage: Plumage, size: Weight) -> Str {
  :scales   | 5 => "Tyrant"
  :scales   | 4 => "Brute"
  :scales   | 3 => "Prowler"
  :scales   | 2 => "Snapper"
  :scales   | _ => "Skitter"
  :feathers | 4 => "Shagback"
  :feathers | 3 => "Raptor"
  :feathers | 2 => "Plumetail"
  :feathers | _ => "Tuft"
  :gliding  | 3 => "Sailclaw"
  :gliding  | 2 => "Swooper"
  :gliding  | _ => "Drifter"
  :flight   | 2 => "Talonbird"
  :flight   | _ => "Songbird"
}

pub fn traits(body: Body) -> Text {
  "size {body.size}, stride {body.stride}, {body.plumage.name}"
}

pub fn full_name(animal: Animal) -> Text { "{animal.side.title} {species(animal.body)}" }

// The cause is none for an animal that's alive.
pub fn life_and_fate(life: Life, cause: Cause?) -> Text {
  "{species(life.body)} ({traits(life.body)}): {cause?.name else "alive"}"
}

pub table mutation_name(mutation: Mutation, childs_plumage: Plumage) -> Str {
  :smaller        | _         => "Smaller"
  :bigger         | _         => "Bigger"
  :longer_stride  | _         => "Longer stride"
  :shorter_stride | _         => "Shorter stride"
  :more_plumage   | :flight   => "Flight"
  :more_plumage   | :gliding  => "Gliding"
  :more_plumage   | _         => "Feathers"
  :less_plumage   | :gliding  => "Only gliding"
  :less_plumage   | :feathers => "No wings"
  :less_plumage   | _         => "No feathers"
}

pub table dies(cause: Cause) -> Str {
  :taken   => "Is taken"
  :drowned => "Drowns"
  :frozen  => "Freezes"
  :starved => "Starves"
}

pub fn verdict(position: Position) -> Text {
  winner = position.leader() else :indigo
  most = position.board.head_count(winner).with_noun("survivor", "survivors")
  if position.leader() is none { return "A draw, with {most} each." }
  "{winner.title} wins, with {most} to {position.board.head_count(winner.other())}."
}

// A turn's field note, without any age's toll.
pub fn tell(report: Report) -> Text {
  match report.deed {
    :waited => "{report.side.title} waited."
    :moved(animal, to) => "{full_name(animal)} went from {animal.square.name()} to {to.name()}."
    :took(hunter, prey) =>
      "{full_name(hunter)} took a {species(prey.body)} on {prey.square.name()}."
    :hatched(_, mutation, child) => {
      change = mutation_name(mutation, child.body.plumage).lower_ascii()
      "{full_name(child)} hatched on {child.square.name()}: {change}."
    }
  }
}

pub fn toll(extinction: Extinction) -> Text {
  if extinction.deaths.is_empty() { return "Every animal survived." }
  Side.all.map(side => losses(extinction, side)).join(" ")
}

fn losses(extinction: Extinction, side: Side) -> Text {
  counts = Cause.all.filter_map(cause => {
    count = extinction.deaths.count(death => death.animal.side == side and death.cause == cause)
    if count == 0 { none } else { "{count} {cause.name}" }
  })

  if counts.is_empty() { "{side.title}: no losses." } else { "{side.title}: {counts.join(", ")}." }
}
