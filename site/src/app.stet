import ./play
import ./stage { Stage }

view Page() {
  <main class="game dark">
    <header class="masthead">
      <hgroup>
        <h1>"Finish the Fairy Ring"</h1>
        <p>"Meadow {play.number}"</p>
      </hgroup>
    </header>
    <Stage/>
  </main>
}
