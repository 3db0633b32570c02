import widgets/toasts
import ./panel { Panel }
import ./play
import ./stage { Stage }

view Page() {
  <main class="game dark" on.keydown.escape={play.rub_out()}>
    <header class="masthead">
      <hgroup>
        <h1>"Finish the Fairy Ring"</h1>
        <p>"Meadow {play.number}"</p>
      </hgroup>
    </header>
    <Stage/>
    <Panel/>
    <toasts.ToastList/>
  </main>
}
