// The first screen, where a blanket is chosen.
import browser
import icons { Icon }
import ./art/plaid
import ./help { HowToPlay }
import ./rules/blanket { Blanket, Number, last_number, lessons }
import ./rules/magpie { Magpies }
import ./session
import ./wording

table lesson_name(number: Int) -> Str {
  1    => "One tartan"
  2    => "A seam"
  3    => "A fold"
  4    => "One of each"
  else => "A keener magpie"
}

pub view Title() {
  var shows_help = false
  live first: Number = session.linked_number() else session.best_crossings.first_uncrossed()

  <section class="panel title">
    <h1>"Chameleon " <span>"on Tartan"</span></h1>
    <p>
      "Your skin shows what was under it " <strong>"two seconds ago"</strong> ". "
      "Standing still is safe. So is moving exactly one repeat of the tartan in that time. "
      "Find those hidden strides, and creep past the magpie to the hedge."
    </p>
    <div class="segmented" role="group" aria-label="How many magpies">
      for choice in Magpies.all {
        <button aria-pressed={choice == session.magpies} on.click={session.choose(choice)}>
          {choice.title}
        </button>
      }
    </div>
    <div class="choices">
      <button class="primary" autofocus on.click={session.begin(@first)}>
        <Icon name={icons.play}/>"Play blanket {@first}"
      </button>
      <button on.click={@shows_help = true}>"How to play"</button>
    </div>
    <ul class="lessons">
      for number in 1..=lessons { <Lesson number={number}/> }
    </ul>
    <AnyBlanket/>
  </section>
  if @shows_help { <HowToPlay on.close={@shows_help = false}/> }
}

view Lesson(number: Number) {
  <li>
    <button class="plain" aria-label="Blanket {number}" on.click={session.begin(number)}>
      <canvas
        width="256"
        height="72"
        aria-hidden="true"
        on.mount={draw_sample(element, number)}
      ></canvas>
      <span>"{number}. {lesson_name(number)}"</span>
      if session.best_crossings.bests.get(number) is some(best) {
        <span class="best">
          <span>
            for medal in best.medals { <Icon name={icons.award} aria-label={medal.title}/> }
          </span>
          <small>{wording.seconds(best.ticks)}</small>
        </span>
      }
    </button>
  </li>
}

fn draw_sample(canvas: HTMLCanvasElement, number: Number) {
  pen = canvas.get_context("2d") else return
  plaid.draw_sample(pen, Blanket(number).cloth, F64(canvas.width), F64(canvas.height))
}

view AnyBlanket() {
  var number: Number? = none

  <form class="any" on.submit={if @number is some(chosen) { session.begin(chosen) }}>
    <input
      aria-label="Blanket number"
      placeholder="Any from 1 to {last_number}"
      inputmode="numeric"
      value={edit @number}
    />
    <button disabled={@number is none}>"Go"</button>
    <button
      type="button"
      on.click={session.begin(lessons + 1 + Random.below(last_number - lessons))}
    >
      <Icon name={icons.shuffle}/>"Surprise me"
    </button>
  </form>
}
