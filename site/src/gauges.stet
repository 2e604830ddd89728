// What's shown over the blanket during a crossing.
import icons { Icon }
import ./rules/advice { advice_for }
import ./session
import ./steering
import ./wording

pub view Coach() {
  live advice = advice_for(session.game)
  live showing = wording.percent_of_skin(session.game.now().mismatched)

  <section class="panel coach tone-{@advice.tone.name}" aria-label="The chameleon">
    <p class="advice" role="status">
      <strong>{@advice.title}</strong> <span>{@advice.detail}</span>
    </p>
    <p class="figures">
      <span class="showing">"{@showing}% of skin showing"</span>
      <span class="pace">{wording.pace(session.game.stride)}</span>
    </p>
    <button on.click={steering.stop()}><Icon name={icons.hand}/>"Stop"</button>
  </section>
}
