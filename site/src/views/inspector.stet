// The card for the chosen animal.
import ../rules/board { Animal }
import ../rules/body { Body }
import ../state/forecast
import ../state/selection
import ../words { dies, full_name, species }
import ./causes { CauseIcon }
import ./creature { Portrait }
import ./nursery { Nursery }

pub view Inspector(animal: Animal) {
  live body = animal.body

  <section class="panel inspector {animal.side.name}" aria-label={full_name(animal)}>
    <div class="specimen">
      <Portrait body={@body}/>
      <div>
        <h2>"{species(@body)} " <small>"on {animal.square.name()}"</small></h2>
        <Trait label="Size {@body.size}" level={@body.size} most={5}/>
        <Trait label="Stride {@body.stride}" level={@body.stride} most={3}/>
        <Trait label={@body.plumage.name} level={Int(@body.plumage)} most={3}/>
      </div>
    </div>
    <p class="habits">"{gait(@body)} {diet(@body)}"</p>
    if forecast.doom_of(animal) is some(doom) {
      <p class="doom">
        <CauseIcon cause={doom.cause}/>
        "{dies(doom.cause)} as the {doom.age.name} ends, as things stand."
      </p>
    }
    if selection.targets.any(square => selection.is_risky(square)) {
      <p class="doom"><i class="red-mark"></i>"A red mark is in reach of a bigger enemy."</p>
    }
    if selection.is_own_animal { <Nursery parent={animal}/> }
  </section>
}

view Trait(label: Str, level: Int, most: Int) {
  <div class="trait">
    <span>{label}</span>
    for step in 0..most { <i class.filled={step < level}></i> }
  </div>
}

fn gait(body: Body) -> Text {
  distance = if body.reach() == 1 { "1 square" } else { "up to {body.reach()} squares" }
  match body.plumage {
    :scales | :feathers => "Walks {distance}."
    :gliding => "Glides {distance}, and can cross water."
    :flight => "Flies {distance} over anything, and never drowns."
  }
}

fn diet(body: Body) -> Text {
  if body.size == 1 { "Too small to hunt." } else { "Takes enemies under size {body.size}." }
}
