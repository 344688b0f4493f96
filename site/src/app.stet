import ./controls { Gauge, Toolbar }
import ./picture { Picture }

view Page() {
  <main class="desk">
    <header>
      <h1>"The Runaway Flourish"</h1>
      <Gauge/>
    </header>
    <Picture/>
    <footer><Toolbar/></footer>
  </main>
}
