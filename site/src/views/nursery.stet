// The children that the chosen animal could hatch.
import ../rules/board { Animal }
import ../rules/body { Body, Mutation }
import ../state/forecast
import ../state/selection
import ../state/shown
import ../words { dies, mutation_name }
import ./creature { Portrait }

pub view Nursery(parent: Animal) {
  live eggs = shown.position.eggs(parent.side)
  live has_room = not shown.position.board.nests(parent.square).is_empty()

  <h3>
    if @eggs == 0 {
      "No eggs left in this age"
    } else if not @has_room {
      "No dry, empty square to nest on"
    } else if shown.is_looking_back {
      "Its possible children ({@eggs.with_noun("egg", "eggs")} left)"
    } else {
      "Or hatch a child ({@eggs.with_noun("egg", "eggs")} left)"
    }
  </h3>
  <div class="clutch">
    for mutation in Mutation.all {
      if parent.body.child(mutation) is some(child) {
        <Egg mutation={mutation} child={child} can_hatch={@eggs > 0 and @has_room}/>
      } else {
        <p class="barred">{obstacle(parent.body, mutation)}</p>
      }
    }
  </div>
}

view Egg(mutation: Mutation, child: Body, can_hatch: Bool) {
  <button
    class="plain egg"
    data-mutation={mutation.name}
    class.bygone={can_hatch and shown.is_looking_back}
    disabled={not can_hatch or shown.is_looking_back}
    aria-pressed={selection.mutation == mutation}
    on.click={selection.toggle(mutation)}
  >
    <Portrait body={child}/>
    <strong>{mutation_name(mutation, child.plumage)}</strong>
    match forecast.doom_of_child(child) {
      some(doom) => <small>"{dies(doom.cause)} in the {doom.age.name}"</small>
      none if child.can_fly() => <small class="fit">"Fits every age"</small>
      none => <small class="fit">"Fits on high ground"</small>
    }
  </button>
}

// Why this parent can't have this child.
fn obstacle(parent: Body, mutation: Mutation) -> Str {
  match mutation {
    :smaller => "Can't be smaller"
    :bigger => if parent.size == 5 { "Can't be bigger" } else { "Too feathered to be bigger" }
    :longer_stride => "Stride can't be longer"
    :shorter_stride => "Stride can't be shorter"
    :less_plumage => "No feathers to lose"
    :more_plumage => match parent.plumage {
      :scales => "Too heavy for feathers"
      :feathers => "Too heavy to glide"
      :gliding => "Too heavy to fly"
      :flight => "Already flies"
    }
  }
}
