import widgets/toasts
import widgets/tooltips
import ./views/advice { Problems, Suggestions }
import ./views/stage { Stage }

view Page() {
  <div class="app dark">
    <main>
      <Stage/>
      <aside class="panel" aria-label="Advice">
        <Suggestions/>
        <Problems/>
      </aside>
    </main>
    <toasts.ToastList/>
    <tooltips.Tooltips/>
  </div>
}
