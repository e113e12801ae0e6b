// The page: the plain, with the words and controls that lie over it.
import widgets/toasts
import ./chooser { Chooser }
import ./plain { Plain }
import ./signs { Signs }
import ./standing { Bill, Heading, Ledger }

view Page() {
  var is_choosing = false

  <main class="dark">
    <div class="board">
      <Plain/>
      <Signs/>
      <header><Heading/><Bill/></header>
      <footer><Ledger/><nav><button on.click={@is_choosing = true}>"Charts"</button></nav></footer>
    </div>
    if @is_choosing { <Chooser on.close={@is_choosing = false}/> }
    <toasts.ToastList/>
  </main>
}
