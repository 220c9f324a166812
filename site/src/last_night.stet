// Friday night: the letter, and what she left out of it.
import icons { Icon }
import widgets/toasts
import ./game
import ./letter { Letter, write }
import ./pointing
import ./reasons { Reason }
import ./related { Related }
import ./wording

pub view LastNight() {
  live written = write(game.mind)
  live left_out = Reason.all.filter(it => game.mind.holds(it) and not game.mind.stands(it))

  action copy_letter() {
    skip if running

    if await Clipboard.write(wording.plain_text(@written)) {
      toasts.show("The letter is copied.", kind: :success)
    } else {
      toasts.show("This browser wouldn’t copy the letter.", kind: :error)
    }
  }

  <section class="scene">
    <h2 id="scene" tabindex="-1">
      if @written.decision == :go { "Marta is leaving town" } else { "Marta is staying" }
    </h2>
    <p>"She has finished asking. She lights the lamp, and writes it straight through."</p>
    <Sheet written={@written}/>
    <div class="row">
      <button class="primary" on.click={game.look_ahead()}>
        <Icon name={icons.hourglass}/>"A year later"
      </button>
      <button on.click={game.shuffle()}>
        <Icon name={icons.shuffle}/>"Shuffle the week"
      </button>
      <button on.click={copy_letter()}><Icon name={icons.copy_icon}/>"Copy the letter"</button>
    </div>
    <Related title="Left out of the letter" reasons={@left_out}/>
  </section>
}

view Sheet(written: Letter) {
  <article class="letter" aria-label="Her letter">
    <p class="dateline">{wording.dateline}</p>
    <p>{wording.greeting}</p>
    <p>{wording.opening(written)}</p>
    for at, paragraph in written.paragraphs key paragraph.topic {
      <p style.animation-delay="{pause_ms(at)}ms">
        {wording.lead_in(written, at)}
        for reason in paragraph.reasons {
          <span
            class="sentence"
            class.chosen={game.lit == reason}
            tabindex="0"
            on.pointermove={pointing.move_mouse(event, reason)}
            on.pointerleave={pointing.leave_sentence(event)}
            on.mousedown={pointing.choose(reason)}
            on.focus={pointing.choose(reason)}
            on.blur={pointing.lose_focus()}
          >
            {wording.sentence(reason, written)}
          </span>
          " "
        }
      </p>
    }
    <p style.animation-delay="{pause_ms(written.paragraphs.size)}ms">{wording.closing(written)}</p>
    <p
      class="signature"
      on.mousedown={pointing.choose(none)}
      style.animation-delay="{pause_ms(written.paragraphs.size + 1)}ms"
    >
      {wording.signature}
    </p>
  </article>
}

// The paragraphs appear one after another, as she writes them.
fn pause_ms(paragraph: Int) -> Int { 350 * (paragraph + 1) }
