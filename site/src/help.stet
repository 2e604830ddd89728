// How to play, which is shown from the title and while the game is paused.
import widgets/dialog
import widgets/shortcuts
import ./commands
import ./session

pub view Paused() {
  <dialog.Dialog
    class="help dark"
    aria-label="Paused"
    on.close={session.resume()}
    on.keydown={
      commands.ignore_held_space(event)
      if shortcuts.keys_of(event) == "p" and not event.repeat { session.resume() }
    }
  >
    <h2>"Paused"</h2>
    <div class="choices">
      <button class="primary" autofocus on.click={session.resume()}>"Carry on"</button>
      <button on.click={session.start_over()}>"Start over"</button>
      <button on.click={session.show_title()}>"All blankets"</button>
    </div>
    <Instructions/>
  </dialog.Dialog>
}

pub view HowToPlay(on.close) {
  <dialog.Dialog
    class="help dark"
    aria-label="How to play"
    on.close={on.close()}
    on.keydown={commands.ignore_held_space(event)}
  >
    <h2>"How to play"</h2>
    <Instructions/>
    <div class="choices"><button class="primary" on.click={on.close()}>"Got it"</button></div>
  </dialog.Dialog>
}

view Instructions() {
  <ol>
    <li>
      <strong>"Place the ring. "</strong>
      "Press or drag on the blanket, or use the arrow keys or WASD. "
      "A finger can slide it from anywhere. "
      "The ring is where you'll be in two seconds, and you keep walking until you stop."
    </li>
    <li>
      <strong>"Line up the cloth. "</strong>
      "The ring holds a swatch of what's under you. Where that matches the tartan around it, "
      "the ring turns green, and you soon vanish. Slanting strides work too."
    </li>
    <li>
      <strong>"Pick your moment. "</strong>
      "Setting off or stopping shows for two seconds, and a turn for up to three. "
      "Change stride while the magpie pecks, or in the shadow of a hat, a melon or a teapot."
    </li>
    <li>
      <strong>"Mind the joins. "</strong>
      "A seam changes the repeat's length, and a fold turns it. Pass near a fly to eat it."
    </li>
  </ol>
  <shortcuts.Sheet commands={commands.all}/>
}
