import widgets/shortcuts
import widgets/toasts
import widgets/tooltips
import ./commands
import ./game
import ./panels/coach { Coach }
import ./panels/help { Help }
import ./panels/result { Result }
import ./panels/suppers { Suppers }
import ./panels/top_bar { TopBar }
import ./panels/week_picker { WeekPicker }
import ./picture/scene { Scene }
import ./sound { Speaker, WebAudio }
import ./touch

with Speaker = WebAudio {}

view Page() {
  var listener = shortcuts.Listener()

  <main
    class="game dark"
    on.keydown={
      scene.follow_arrow(event)
      if @listener.press(event, commands.all) is some(command) and not event.repeat {
        commands.run(command)
      }
    }
    on.touchstart={touch.land(event.handle, none)}
  >
    <TopBar/>
    <Scene/>
    <footer>
      if game.phase == :over {
        <Result/>
      } else {
        <Coach/>
        <Suppers/>
      }
    </footer>
    if commands.popup is some(:week) { <WeekPicker on.close={commands.close_popup()}/> }
    if commands.popup is some(:help) { <Help on.close={commands.close_popup()}/> }
    <toasts.ToastList/>
    <tooltips.Tooltips/>
  </main>
}
