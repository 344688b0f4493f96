import ./picture { Picture }

view Page() {
  <main class="desk">
    <header>
      <h1>"The Runaway Flourish"</h1>
    </header>
    <Picture/>
  </main>
}
