import ../art/silhouette { Form }
import ../rules/body { Body }
import ./creature { Creature }

pub fn prefers_stillness() -> Bool { Window.matches_media("(prefers-reduced-motion: reduce)") }

// One silhouette that melts through a line of descent, over and over.
pub view Morph(line: List<Body>) {
  var generation = 0
  var amount = 0.0

  live form =
    Form(line[@generation % line.size]).toward(Form(line[(@generation + 1) % line.size]), @amount)

  task evolve {
    restart on line.size

    if prefers_stillness() {
      @generation = line.size - 1
      @amount = 0.0
      return
    }

    loop {
      await sleep(900ms)
      start = await Window.next_frame()
      while @amount < 1.0 {
        now = await Window.next_frame()
        @amount = min(1.0, (now - start) / 600.0)
      }

      @generation += 1
      @amount = 0.0
    }
  }

  <svg class="morph" viewBox="-6 4 108 90" aria-hidden="true"><Creature form={@form}/></svg>
}
