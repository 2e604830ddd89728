// What's shown over the blanket during a crossing.
import icons { Icon }
import ./buttons { Button }
import ./rules/advice { advice_for, detail_of }
import ./rules/report { is_within_par }
import ./session
import ./steering
import ./wording

pub view Coach() {
  live advice = advice_for(session.game)
  live showing = wording.percent_of_skin(session.game.now().mismatched)

  <section class="panel coach tone-{@advice.tone.name}" aria-label="The chameleon">
    <p class="advice" role="status">
      <strong>{@advice.title}</strong> <span>{detail_of(@advice, session.game.magpies)}</span>
    </p>
    <p class="figures">
      <span class="showing">"{@showing}% of skin showing"</span>
      <span class="pace">{wording.pace(session.game.stride)}</span>
    </p>
    <Button on.press={steering.stop()}><Icon name={icons.hand}/>"Stop"</Button>
  </section>
}

pub view Lookout() {
  live now = session.game.now()
  live left = wording.seconds(@now.ticks_to_change(session.game.blanket))
  live suspicion = wording.percent_suspicious(@now.suspicion)
  live is_alarmed = @now.spotted > 0

  <section
    class="panel lookout"
    class.watching={@now.is_watched()}
    class.alarmed={@is_alarmed}
    aria-label={if session.game.magpies == :one { "The magpie" } else { "The magpies" }}
  >
    <p class="activity">
      if @now.is_watched() {
        <Icon name={icons.eye}/>
        <strong>
          if @is_alarmed { "It sees you!" } else { "Watching" }
        </strong>
        <span><span class="spare">"for "</span>{@left}<span class="spare">" more"</span></span>
      } else {
        <Icon name={icons.eye_closed}/>
        <strong>
          if @now.magpie.activity == :flying { "Flying" } else { "Pecking" }
        </strong>
        <span><span class="spare">"looks up in "</span>{@left}</span>
      }
    </p>
    <p class="suspicion">
      <span>"Suspicion"</span>
      <span class="bar"><span style.width="{@suspicion}%"></span></span>
      <span class="amount">"{@suspicion}%"</span>
    </p>
  </section>
}

// The time, the flies, and a line from the start to home with the joins marked on it.
pub view Route() {
  live flies = session.game.blanket.flies.size

  <section
    class="panel route"
    class.against-two={session.game.magpies == :two}
    aria-label="The crossing"
  >
    <p>
      <strong>"Blanket {session.game.blanket.number}"</strong>
      <span class="flies">
        <Icon name={icons.bug} aria-label="Flies"/>"{session.game.meals.size}/{@flies}"
      </span>
      <span class="clock">{wording.seconds(session.game.ticks())}</span>
      if session.game.magpies == :two {
        <span class="par" class.missed={not is_within_par(session.game)}>
          "par {wording.par(session.game.blanket)}"
        </span>
      }
    </p>
    <div class="way" aria-hidden="true">
      for index, panel in session.game.blanket.cloth.panels key index {
        <span class="join-{panel.join.name}" style.left="{percent_home(F64(panel.start))}%"></span>
      }
      <span class="walker" style.left="{percent_home(session.game.pose().place.in_mm().x)}%"></span>
    </div>
  </section>
}

fn percent_home(x: F64) -> F64 { (100.0 * x / session.game.blanket.home_line()).round_to(1) }
