import widgets/tooltips
import ./game
import ./panels/result { Result }
import ./panels/suppers { Suppers }
import ./panels/top_bar { TopBar }
import ./picture/scene { Scene }

view Page() {
  <main class="game dark">
    <TopBar/>
    <Scene/>
    <footer>
      if game.phase == :over { <Result/> } else { <Suppers/> }
    </footer>
    <tooltips.Tooltips/>
  </main>
}
