// The page: the plain, with the words and controls that lie over it.
import widgets/toasts
import ./plain { Plain }

view Page() {
  <main class="dark"><Plain/><toasts.ToastList/></main>
}
