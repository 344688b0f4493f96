import site
import ./controls { Gauge, Toolbar }
import ./picture { Picture }

const config = site.Config { wasm: ["site/src/studio"] }

view Page() {
  <main class="desk">
    <header>
      <h1>"The Runaway Flourish"</h1>
      <Gauge/>
    </header>
    <Picture/>
    <footer><Toolbar/></footer>
  </main>
}
