import ./stage { Stage }

view Page() {
  <main class="dark">
    <h1>"Hoofprints in a Pin Board"</h1>
    <Stage/>
  </main>
}
