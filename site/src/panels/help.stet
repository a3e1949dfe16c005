// The rules, in a player's words.
import icons { Icon }
import widgets/dialog
import widgets/shortcuts
import ../commands

pub view Help(on.close) {
  <dialog.Dialog class="wide-dialog" aria-label="The rules" on.close={on.close()}>
    <h2 tabindex="-1" autofocus>"Get them home while supper's warm"</h2>
    <ul class="rules">
      <li>
        <Icon name={icons.footprints}/>
        <p>
          <b>"Children follow the light. "</b>
          "Each heads for the brightest lamp along their street, however far. They can't see round corners, and they stay put in a tie."
        </p>
      </li>
      <li>
        <Icon name={icons.sun}/>
        <p>
          <b>"Lamps warm up. "</b>
          "Count the rays: one more each half second, up to three, or five on a grand lamp. A lamp that's put out goes cold at once."
        </p>
      </li>
      <li>
        <Icon name={icons.zap}/>
        <p>
          <b>"Fuses blow. "</b>
          "Lamps that stand on the same shape share a fuse. Light more than its number, and they all go dead for five seconds."
        </p>
      </li>
      <li>
        <Icon name={icons.soup}/>
        <p>
          <b>"Suppers cool. "</b>
          "A child goes in on reaching their own garden path. Beat the seconds on their house to score. There's always a way to save every one."
        </p>
      </li>
      <li>
        <Icon name={icons.snowflake}/>
        <p>
          <b>"In winter, the dark costs supper. "</b>
          "While a child can see no glowing lamp, their parent holds the door open, and supper cools three times as fast. A lamp doesn't glow for its first half second. A child in a tie is in the light."
        </p>
      </li>
      <li>
        <Icon name={icons.pause}/>
        <p>
          <b>"Pause to get lamps ready. "</b>
          "During a pause, tap a lamp to mark it On or Off, and again to remove the mark. Resume switches all the marked lamps at once, so mind the fuses."
        </p>
      </li>
    </ul>
    <details>
      <summary>"Keys"</summary>
      <p>
        "The arrow keys move between lamps, and Space or Enter switches one, or marks it during a pause."
      </p>
      <shortcuts.Sheet commands={commands.all}/>
    </details>
    <div class="row"><button class="primary end" on.click={on.close()}>"Got it"</button></div>
  </dialog.Dialog>
}
