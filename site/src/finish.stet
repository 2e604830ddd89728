// The panel under the trail, at the end of a crossing.
import icons { Icon }
import ./buttons { Button }
import ./rules/advice { advice_for, tip_after }
import ./rules/blanket { Number }
import ./rules/report { Medal, Report, is_within_par, medals_against }
import ./session
import ./wording

pub view Finish(summary: Report) {
  live is_home = session.game.outcome == :home
  live number = session.game.blanket.number

  <section
    class="panel finish"
    class.against-two={session.game.magpies == :two}
    aria-label="The finish"
  >
    <header>
      <h1 class.home={@is_home}>
        if @is_home { "Safe in the hedge" } else { "The magpie got you" }
      </h1>
      <div class="choices">
        <Button class="ghost" on.press={session.show_title()}>"All blankets"</Button>
        <Button
          class.primary={not @is_home}
          autofocus={not @is_home}
          on.press={session.start_over()}
        >
          "Try again"
        </Button>
        if @is_home and Number.of(@number + 1) is some(next) {
          <Button class="primary" autofocus on.press={session.begin(next)}>"Next blanket"</Button>
        }
      </div>
    </header>
    <Replay/>
    <Figures summary={summary}/>
    if @is_home {
      <ul class="medals" aria-label="Medals">
        for medal in medals_against(session.game.magpies) {
          <Award medal={medal} is_won={summary.medals.has(medal)}/>
        }
      </ul>
    } else {
      <p class="tip">{tip_after(advice_for(session.game), session.game.magpies)}</p>
    }
  </section>
}

view Figures(summary: Report) {
  <dl class="results">
    <div><dt>"Time"</dt><dd>{wording.seconds(session.game.ticks())}</dd></div>
    if session.game.magpies == :two {
      // The time is rounded, so it can look the same as a par that it has just missed.
      <div>
        <dt>
          if is_within_par(session.game) { "Par" } else { "Par (missed)" }
        </dt>
        <dd>{wording.par(session.game.blanket)}</dd>
      </div>
    }
    if session.best_crossings.bests.get(session.game.blanket.number) is some(best) {
      <div><dt>"Best time"</dt><dd>{wording.seconds(best.ticks)}</dd></div>
    }
    <div>
      <dt>"Invisible steps"</dt><dd>"{summary.invisible_steps} of {summary.steps.size}"</dd>
    </div>
    <div><dt>"Top suspicion"</dt><dd>"{wording.percent_suspicious(summary.peak)}%"</dd></div>
    <div><dt>"Strides found"</dt><dd>"{session.game.found.size}"</dd></div>
    <div>
      <dt>"Flies"</dt><dd>"{session.game.meals.size} of {session.game.blanket.flies.size}"</dd>
    </div>
  </dl>
}

view Award(medal: Medal, is_won: Bool) {
  <li class.won={is_won}>
    <Icon
      name={if is_won { icons.award } else { icons.circle_dashed }}
      aria-label={if is_won { "Won" } else { "Not won" }}
    />
    <strong>{medal.title}</strong>
    <small>{medal.demand}</small>
  </li>
}

view Replay() {
  moment = session.game.moments.get(session.replayed_tick) else return
  showing = wording.percent_of_skin(moment.mismatched)
  spotted = wording.percent_of_skin(moment.spotted)

  <div class="replay">
    <ul class="legend" aria-label="The trail's colors">
      <li><i class="invisible"></i>"Invisible"</li>
      <li><i class="ramp"></i>"A little to all showing"</li>
      <li>
        <i class="spotted"></i>
        if session.game.magpies == :one { "Seen by the magpie" } else { "Seen by a magpie" }
      </li>
    </ul>
    <input
      type="range"
      aria-label="Replay"
      min="0"
      max={session.game.ticks()}
      value={session.replayed_tick}
      on.input={session.replay(value)}
    />
    <p class="moment">
      "At {wording.seconds(session.replayed_tick)}, {showing}% showing and {spotted}% seen"
    </p>
  </div>
}
