// The score, with what each herd eats and the eggs that it has left.
import ../rules/board { Side }
import ../rules/calendar { eggs_per_age }
import ../state/forecast
import ../state/latest
import ../state/shown

pub view Herds() {
  <section class="panel herds" aria-label="Herds">
    for side in Side.all { <Herd side={side}/> }
  </section>
}

view Herd(side: Side) {
  live eggs = if shown.position.is_over() { 0 } else { shown.position.eggs(side) }

  <div class="herd {side.name}">
    <h2>"{side.title} " <small>{player(side)}</small></h2>
    <p class="alive"><b>"{shown.position.board.head_count(side)}"</b>" alive"</p>
    <span class="eggs" role="img" aria-label="{@eggs.with_noun("egg", "eggs")} left">
      for index in 0..eggs_per_age { <i class.spent={index >= @eggs}></i> }
    </span>
    if forecast.age is some(age) {
      eaten = forecast.demand_of(side)
      <p class="food" class.short={eaten > age.food}>
        <span class="gauge"><span style.width="{min(100, 100 * eaten / age.food)}%"></span></span>
        "Eats {eaten} of {age.food} food"
      </p>
    }
  </div>
}

fn player(side: Side) -> Text {
  skill = latest.record.opponent else return ""
  if side == latest.record.side { "you" } else { "the page, {skill.name}" }
}
