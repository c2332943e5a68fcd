import widgets/toasts
import ./stage { Stage }

view Page() {
  <main class="dark">
    <div class="stage"><Stage/></div>
    <toasts.ToastList/>
  </main>
}
