import site
import widgets/toasts
import widgets/tooltips
import ./controls { Actions, Advice, Gauge, Toolbar, Winder }
import ./frames  // Its task starts with the page.
import ./keys
import ./picture { Picture }

const config = site.Config { wasm: ["site/src/studio"] }

view Page() {
  <main class="desk" on.keydown={keys.run_shortcut(event)}>
    <header>
      <h1>"The Runaway Flourish"</h1>
      <Gauge/>
      <Actions/>
    </header>
    <Picture/>
    <footer>
      <Advice/>
      <div class="trays"><Winder/><Toolbar/></div>
    </footer>
    <toasts.ToastList/>
    <tooltips.Tooltips/>
  </main>
}
