// The page: the plain, with the words and controls that lie over it.
import widgets/toasts
import ./plain { Plain }
import ./signs { Signs }
import ./standing { Bill, Heading, Ledger }

view Page() {
  <main class="dark">
    <div class="board">
      <Plain/>
      <Signs/>
      <header><Heading/><Bill/></header>
      <footer><Ledger/></footer>
    </div>
    <toasts.ToastList/>
  </main>
}
