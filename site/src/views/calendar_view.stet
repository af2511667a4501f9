import icons
import ../rules/calendar { Age, rounds_per_age }
import ../rules/land { Ground }
import ../state/forecast
import ../state/latest
import ../state/shown
import ./causes { CauseIcon }
import ./terrain { Minimap }

pub view CalendarView() {
  live ages = shown.position.calendar

  <section class="calendar" aria-label="Calendar">
    <hgroup>
      <h2>"The calendar of {latest.record.world.title}"</h2>
      <p>"Each age strikes as it ends. Pick one to see who would survive it."</p>
    </hgroup>
    <ol>
      for index in 0..@ages.size {
        <li>
          <AgeCard
            index={index}
            age={@ages[index]}
            earlier_flood={@ages.get(index - 1)?.flood else :sea}
          />
        </li>
      }
    </ol>
  </section>
}

view AgeCard(index: Int, age: Age, earlier_flood: Ground) {
  live is_present = index == shown.position.age_index() and not shown.position.is_over()

  <button
    class="plain age era-{index}"
    aria-current={if @is_present { "step" } else { "false" }}
    aria-pressed={forecast.previewed == index}
    disabled={index < shown.position.age_index() or shown.position.is_over()}
    on.click={forecast.toggle_preview(index)}
  >
    <span class="title">
      <strong>{age.name}</strong>
      if @is_present { <Countdown/> }
    </span>
    <Minimap land={shown.position.board.land} waterline={age.flood}/>
    <span class="terms">
      if age.flood != earlier_flood {
        <span>
          <CauseIcon cause={:drowned}/>"Floods the " <b class={age.flood.name}>{age.flood.name}</b>
        </span>
      }
      if age.has_frost { <span><CauseIcon cause={:frozen}/>"Scales freeze"</span> }
      if age.largest < 5 {
        <span><CauseIcon cause={:starved}/>"Sizes over {age.largest} starve"</span>
      }
      <span><icons.Icon name={icons.leaf} class="leaf"/>"{age.food} food for each herd"</span>
    </span>
  </button>
}

view Countdown() {
  live rounds_left = rounds_per_age - shown.turn / 2 % rounds_per_age

  <span class="countdown" class.urgent={@rounds_left == 1}>
    if @rounds_left == 1 { "Last turn" } else { "{@rounds_left} turns left" }
  </span>
}
