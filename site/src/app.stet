import ./finish { Finish }
import ./gauges { Coach, Lookout, Route }
import ./session
import ./stage { Stage }
import ./steering
import ./title { Title }

// A key that's let go in another window is never reported.
task let_go_on_leaving {
  loop {
    await Window.wait_for(["blur"])
    steering.let_go()
  }
}

view Page() {
  <main
    class="dark"
    on.keydown={if session.phase == :playing { steering.key_down(event, stage.screen()) }}
    on.keyup={steering.key_up(event)}
  >
    <Stage/>
    match session.phase {
      :title => <Title/>
      :playing | :ending => {
        <div class="gauges"><Lookout/><Route/></div>
        <Coach/>
      }
      :finished => if session.summary is some(summary) { <Finish summary={summary}/> }
    }
  </main>
}
