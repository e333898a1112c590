import ./cutaway { Cutaway }
import ./drawer { Drawer, Grip, Letters, Look, Routines }
import ./holes { hole_count }
import ./play
import ./stage { Stage }
import ./stand { Stand }

view Page() {
  <main class="dark">
    <header>
      <h1>"Hoofprints in a Pin Board"</h1>
      <p id="standing">
        <strong>{play.standing_count.with_commas()}</strong>
        " of {hole_count.with_commas()} pins out"
      </p>
    </header>
    <Stage/>
    <Stand/>
    <aside aria-label="Things to press">
      <Drawer/>
      <Letters/>
      <Grip/>
      <Look/>
      <Routines/>
      <Cutaway/>
    </aside>
  </main>
}
