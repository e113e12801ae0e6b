// The dialog that explains the puzzle.
import widgets/dialog { Dialog }
import widgets/shortcuts
import ./controls

pub view Help(on.close) {
  <Dialog class="help" aria-label="How to play" on.close={on.close()}>
    // Otherwise the button would take the focus, and scroll the top out of sight.
    <h2 tabindex="-1" autofocus>"How to play"</h2>
    <p>
      "A train burns a lump of its own cargo for each mile, or two in the hills, and keeps enough to get home. "
      "The rest it leaves at the next depot, where other trains load up. "
      "A sign such as ×12 says how many of them a stage needs in a night."
    </p>
    <p>
      "Keep every light burning on no more than the mine can raise, and you have a star. "
      "Do it on less for two or three."
    </p>
    <ul>
      <li>"Drag from the mine, or from any track, to lay more."</li>
      <li>"Tap track to place a depot, and tap a depot to take it back."</li>
      <li>"Drag a depot along the track to move it."</li>
      <li>
        "Trains fetch the coal that a depot leaves when you move it, unless that's too far away."
      </li>
      <li>"Right-click track, or use the eraser, to lift it from there on."</li>
      <li>"Scroll, pinch or press + to look closer. The arrow keys move the view."</li>
      <li>
        "With no mouse, press B and steer with the arrows, or with Shift to go faster. Enter taps, and Space starts or ends a drag."
      </li>
    </ul>
    <p>
      "After the seven charts come 999 numbered ones. Open one by its number in Charts, and share its address with a friend. "
      "If you're stuck on one, The sum can lay the surveyor's railway. After that, only beating him counts for your best there."
    </p>
    <shortcuts.Sheet commands={controls.commands}/>
    <button class="primary" on.click={on.close()}>"Back to the plain"</button>
  </Dialog>
}
