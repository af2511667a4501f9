import ./rules/body { Body, Plumage }
import ./views/creature { Portrait }

view Page() {
  <main>
    for plumage in Plumage.all {
      <div class="row">
        for size in 1..=5 - Int(plumage) {
          for stride in [1, 3] {
            <div class={if stride == 1 { "indigo" } else { "rust" }}>
              <Portrait body={Body { size, stride, plumage }}/>
            </div>
          }
        }
      </div>
    }
  </main>
}
