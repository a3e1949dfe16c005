import widgets/toasts
import widgets/tooltips
import ./game
import ./panels/coach { Coach }
import ./panels/result { Result }
import ./panels/suppers { Suppers }
import ./panels/top_bar { TopBar }
import ./panels/week_picker { WeekPicker }
import ./picture/scene { Scene }

type Popup = week | help

var popup: Popup? = none

fn open(chosen: Popup) {
  game.pause()
  @popup = chosen
}

view Page() {
  <main class="game dark">
    <TopBar on.open_week={open(:week)}/>
    <Scene/>
    <footer>
      if game.phase == :over {
        <Result/>
      } else {
        <Coach/>
        <Suppers/>
      }
    </footer>
    if @popup is some(:week) { <WeekPicker on.close={@popup = none}/> }
    <toasts.ToastList/>
    <tooltips.Tooltips/>
  </main>
}
