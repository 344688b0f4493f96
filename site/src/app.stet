import site
import ./controls { Advice, Gauge, Toolbar }
import ./picture { Picture }

const config = site.Config { wasm: ["site/src/studio"] }

view Page() {
  <main class="desk">
    <header>
      <h1>"The Runaway Flourish"</h1>
      <Gauge/>
    </header>
    <Picture/>
    <footer><Advice/><Toolbar/></footer>
  </main>
}
