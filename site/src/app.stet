import site
import widgets/toasts
import ./controls { Actions, Advice, Gauge, Toolbar }
import ./picture { Picture }

const config = site.Config { wasm: ["site/src/studio"] }

view Page() {
  <main class="desk">
    <header>
      <h1>"The Runaway Flourish"</h1>
      <Gauge/>
      <Actions/>
    </header>
    <Picture/>
    <footer><Advice/><Toolbar/></footer>
    <toasts.ToastList/>
  </main>
}
