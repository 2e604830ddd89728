// Chameleon on Tartan: the canvas, with the panels for each phase of the game over it.
import browser
import icons { Icon }
import ./buttons { Button }
import ./commands
import ./double_click
import ./finish { Finish }
import ./gauges { Coach, Lookout, Route }
import ./help { Paused }
import ./keys
import ./session
import ./sound { Speaker, WebAudio }
import ./stage { Markers, Stage }
import ./title { Title }
import ./zoom

with Speaker = WebAudio {}

task pause_on_leaving {
  loop {
    await Window.wait_for(["blur", "visibilitychange"])
    session.pause()
  }
}

view Page() {
  <zoom.Main
    class="dark"
    on.keydown={commands.key_down(event)}
    on.keyup={keys.release(event)}
    on.pointerup={double_click.note_first_half(event)}
    on.mount={
      buttons.watch_fingers(element)
      zoom.watch()
    }
  >
    <Stage/>
    match session.phase {
      :title => <Title/>
      :playing | :paused | :ending => {
        <div class="gauges"><Lookout/><Route/><Tools/></div>
        <Coach/>
      }
      :finished => if session.summary is some(summary) { <Finish summary={summary}/> }
    }
    <Markers/>
    if session.phase == :paused { <Paused/> }
  </zoom.Main>
}

view Tools() {
  <div class="panel tools">
    <Button
      class="ghost icon"
      aria-label={if sound.is_muted { "Turn sound on" } else { "Turn sound off" }}
      on.press={sound.toggle()}
    >
      <Icon name={if sound.is_muted { icons.volume_x } else { icons.volume_2 }}/>
    </Button>
    <Button class="ghost icon" aria-label="Pause" on.press={session.pause()}>
      <Icon name={icons.pause}/>
    </Button>
  </div>
}
