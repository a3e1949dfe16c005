import widgets/tooltips
import ./panels/top_bar { TopBar }
import ./picture/scene { Scene }

view Page() {
  <main class="game dark">
    <TopBar/>
    <Scene/>
    <tooltips.Tooltips/>
  </main>
}
