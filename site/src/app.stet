// The page: the plain, with the words and controls that lie over it.
import ./plain { Plain }

view Page() {
  <main class="dark"><Plain/></main>
}
