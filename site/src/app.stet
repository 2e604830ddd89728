// Chameleon on Tartan: the canvas, with the panels for each phase of the game over it.
import icons { Icon }
import ./buttons
import ./commands
import ./finish { Finish }
import ./gauges { Coach, Lookout, Route }
import ./help { Paused }
import ./session
import ./sound { Speaker, WebAudio }
import ./stage { Markers, Stage }
import ./steering
import ./title { Title }

with Speaker = WebAudio {}

task pause_on_leaving {
  loop {
    await Window.wait_for(["blur", "visibilitychange"])
    session.pause()
  }
}

view Page() {
  <main
    class="dark"
    on.keydown={commands.key_down(event)}
    on.keyup={steering.key_up(event)}
    on.pointerup={buttons.lift(event)}
  >
    <Stage/>
    match session.phase {
      :title => <Title/>
      :playing | :paused | :ending => {
        <div class="gauges"><Lookout/><Route/><Tools/></div>
        <Coach/>
      }
      :finished => if session.summary is some(summary) { <Finish summary={summary}/> }
    }
    <Markers/>
    if session.phase == :paused { <Paused/> }
  </main>
}

view Tools() {
  <div class="panel tools">
    <button
      class="ghost icon"
      aria-label={if sound.is_muted { "Turn sound on" } else { "Turn sound off" }}
      on.click={sound.toggle()}
    >
      <Icon name={if sound.is_muted { icons.volume_x } else { icons.volume_2 }}/>
    </button>
    <button class="ghost icon" aria-label="Pause" on.click={session.pause()}>
      <Icon name={icons.pause}/>
    </button>
  </div>
}
