import ./picture/backdrop { Backdrop }
import ./picture/frame { Frame }
import ./town/lamplighter { Puzzle }

var puzzle = Puzzle(:monday, 1)

view Page() {
  <main class="game dark">
    <header><h1>"Home by Lamplight"</h1></header>
    <div class="scene">
      <Backdrop town={@puzzle.town} frame={Frame { day: @puzzle.town.day }} darkness={0}/>
    </div>
  </main>
}
