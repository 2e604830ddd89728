// How to play, which is shown from the title and while the game is paused.
import widgets/dialog
import widgets/shortcuts
import ./buttons { Button }
import ./commands
import ./session

pub view Paused() {
  <dialog.Dialog
    class="help dark"
    aria-label="Paused"
    on.close={session.resume()}
    on.keydown={
      commands.ignore_held_space(event)
      if shortcuts.keys_of(event) == "p" and not event.repeat { session.resume() }
    }
  >
    <h2>"Paused"</h2>
    <div class="choices">
      <Button class="primary" autofocus on.press={session.resume()}>"Carry on"</Button>
      <Button on.press={session.start_over()}>"Start over"</Button>
      <Button on.press={session.show_title()}>"All blankets"</Button>
    </div>
    <Instructions/>
  </dialog.Dialog>
}

pub view HowToPlay(on.close) {
  <dialog.Dialog
    class="help dark"
    aria-label="How to play"
    on.close={on.close()}
    on.keydown={commands.ignore_held_space(event)}
  >
    // The button takes the focus, so at the end it would scroll a phone past the start.
    <div class="choices">
      <h2>"How to play"</h2>
      <button class="primary" on.click={on.close()}>"Got it"</button>
    </div>
    <Instructions/>
  </dialog.Dialog>
}

view Instructions() {
  <ol>
    <li>
      <strong>"Place the ring. "</strong>
      "Press or drag on the blanket, or use the arrow keys or WASD. "
      "A finger can slide it from anywhere. "
      "The ring is where you'll be in two seconds, and you keep walking until you stop."
    </li>
    <li>
      <strong>"Line up the cloth. "</strong>
      "The ring holds a swatch of what's under you. Where that matches the tartan around it, "
      "the ring turns green, and you soon vanish. Slanting strides work too."
    </li>
    <li>
      <strong>"Pick your moment. "</strong>
      "Setting off or stopping shows for two seconds, and a turn for up to three. "
      "Change stride while the magpie pecks, or in the shadow of a hat, a melon or a teapot. "
      "If it spots you just as its time is up, it lingers for a second more, "
      "and so does its mate on the first blanket."
    </li>
    <li>
      <strong>"Mind the joins. "</strong>
      "A seam changes the repeat's length, and a fold turns it. Pass near a fly to eat it."
    </li>
    <li>
      <strong>"Try two magpies. "</strong>
      "The violet mate perches on a hat, a melon or a teapot, and sees over it. "
      "It looks up and away just after the first, so wait for the lull when neither watches. "
      "Each has its own light, but they share the countdown and the bar, and either can pounce. "
      "A marker points to a bird that's out of view, with its eye open if it's watching."
    </li>
    <li>
      <strong>"Win Two for joy. "</strong>
      "Against two, get home within par, which is beside the clock, with suspicion never past 20%. "
      "These crossings have their own records."
    </li>
  </ol>
  <shortcuts.Sheet commands={commands.all}/>
}
