// What the page calls things.
import ./rules/board { Animal }
import ./rules/body { Body, Plumage, Weight }

pub fn species(body: Body) -> Str { species_of(body.plumage, body.size) }

table species_of(plumage: Plumage, size: Weight) -> Str {
  :scales   | 5 => "Tyrant"
  :scales   | 4 => "Brute"
  :scales   | 3 => "Prowler"
  :scales   | 2 => "Snapper"
  :scales   | _ => "Skitter"
  :feathers | 4 => "Shagback"
  :feathers | 3 => "Raptor"
  :feathers | 2 => "Plumetail"
  :feathers | _ => "Tuft"
  :gliding  | 3 => "Sailclaw"
  :gliding  | 2 => "Swooper"
  :gliding  | _ => "Drifter"
  :flight   | 2 => "Talonbird"
  :flight   | _ => "Songbird"
}

pub fn traits(body: Body) -> Text {
  "size {body.size}, stride {body.stride}, {body.plumage.name}"
}

pub fn full_name(animal: Animal) -> Text { "{animal.side.title} {species(animal.body)}" }
