// The short introduction beside the board, and the full rules.
import widgets/dialog
import ../rules/body { Body, Mutation, founder }
import ../rules/calendar { age_count, eggs_per_age, rounds_per_age }
import ./causes { CauseIcon }
import ./creature { Portrait }
import ./morph { Morph }

const road_to_flight = descent([:smaller, :more_plumage, :more_plumage, :smaller, :more_plumage])

fn descent(mutations: [Mutation]) -> List<Body> {
  var line: List<Body> = [founder]
  for index, mutation in mutations {
    line.push(line[index].child(mutation) else panic("no such child"))
  }

  line
}

pub view Welcome() {
  <section class="panel welcome indigo">
    <div class="stage"><Morph line={road_to_flight}/></div>
    <h2>"Too heavy for what's coming"</h2>
    <p>
      "On each turn, "
      <b>"move"</b>
      " an animal and take anything smaller, or "
      <b>"hatch"</b>
      " a child with one trait changed."
    </p>
    <p>
      "The sea is rising and food is running short. Have more survivors after {age_count} ages to win."
    </p>
  </section>
}

pub view Rules(on.close) {
  <dialog.Dialog aria-label="How to play" class="rules" on.close={on.close()}>
    <h2 tabindex="-1" autofocus>"How to play"</h2>
    <p>
      "A match has {age_count} ages, and each side has {rounds_per_age} turns in each. On a turn you move, hatch or wait. The side with more survivors wins, and a match ends early if a side dies out."
    </p>
    <ol class="road indigo">
      for index, body in road_to_flight key index {
        <li><Portrait body={body}/>"Size {body.size}"<br/>{body.plumage.name}</li>
      }
    </ol>
    <h3>"Move"</h3>
    <p>
      "An animal goes straight or diagonally, as far as its stride, and takes a smaller enemy by landing on it. Wings add one square. A glider crosses water. A flier also crosses animals, and can rest on water."
    </p>
    <h3>"Hatch"</h3>
    <p>
      "A child hatches on a dry, empty square beside its parent, and differs by one step of size, stride or plumage. Feathers need a size of 4 or less, gliding 3 or less, and flight 2 or less. You have {eggs_per_age} eggs in each age, and can't save them."
    </p>
    <h3>"Survive"</h3>
    <p>
      "As each age ends, it does just what the calendar says, in this order. An animal wears the sign of what would kill it."
    </p>
    <ul class="signs">
      <li>
        <CauseIcon cause={:drowned}/>
        "The sea takes the rippled ground, and drowns all but fliers there."
      </li>
      <li><CauseIcon cause={:frozen}/>"Frost kills every animal that has only scales."</li>
      <li>
        <CauseIcon cause={:starved}/>
        "Animals over the size limit starve. The rest eat their size, and if a herd has too little food, its biggest starve, the oldest first."
      </li>
    </ul>
    <h3>"Look back"</h3>
    <p>
      "The timeline under the board charts how many each side had alive. To see an earlier turn, pick a place on the chart or a field note, or use the arrows: First, Back, Forward and Latest. There you can pick an animal or ask for a hint, but you can't play. Looking back never changes the match."
    </p>
    <h3>"Try another line"</h3>
    <p>
      "On an earlier turn, "
      <b>"Try from here"</b>
      " sets the match aside as the original, and you play on from that turn as a trial. There, "
      <b>"As before"</b>
      " repeats the original's next turn on the same squares, if the rules allow it. "
      <b>"Back to the original"</b>
      " drops the trial. "
      <b>"Keep this line"</b>
      " drops the original, and the trial becomes the match. Both are saved until you choose, or begin a new match."
    </p>
    <footer><button class="primary" on.click={on.close()}>"Got it"</button></footer>
  </dialog.Dialog>
}
