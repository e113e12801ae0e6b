// The page: the plain, with the words and controls that lie over it.
import widgets/dialog
import widgets/toasts
import widgets/tooltips
import ./chooser { Chooser }
import ./controls { Toolbar }
import ./cursor { Cursor }
import ./help { Help }
import ./plain { Plain }
import ./reckoning { Reckoning }
import ./signs { Signs }
import ./standing { Bill, Heading, Ledger }

view Page() {
  <main class="dark" on.keydown={controls.press_key(event)}>
    <div class="board">
      <Plain/>
      <Signs/>
      <Cursor/>
      <header><Heading/><Bill/></header>
      <footer><Ledger/><Toolbar/></footer>
    </div>
    if reckoning.is_open { <Reckoning/> }
    if controls.overlay == :charts { <Chooser on.close={controls.close_overlay()}/> }
    if controls.overlay == :help { <Help on.close={controls.close_overlay()}/> }
    <dialog.ConfirmDialog/>
    <toasts.ToastList/>
    <tooltips.Tooltips/>
  </main>
}
