// Ways to start another crossing: by choosing a bell and a river, or by following a friend's link.
import browser
import router
import widgets/dialog
import widgets/toasts
import ./play
import ./rules/deal { RiverNumber }
import ./rules/team { Bell }

// It's said whatever the crossing holds, so it can't give away a haul that's still being shown.
const giving_up_counts = "After a hole, planks or a haul, giving up counts as not delivered."

table difficulty(bell: Bell) -> Str {
  :chapel => "Forgiving"
  :church => "A fair test"
  :great  => "For the reckless"
}

pub view NewCrossing(on.close) {
  var bell = play.crossing.bell
  var typed_river = ""
  live river = if @typed_river.is_blank() { none } else { river_number(@typed_river) }
  live is_mistyped = not @typed_river.is_blank() and @river is none

  fn start() {
    if @is_mistyped { return }
    play.start(@river, @bell)
    on.close()
  }

  <dialog.Dialog aria-labelledby="new-title" on.close={on.close()}>
    <form on.submit={start()}>
      <h2 id="new-title">"A new crossing"</h2>
      <fieldset>
        <legend>"Which bell?"</legend>
        for choice in Bell.all {
          <label class="bell">
            <input
              type="radio"
              name="bell"
              aria-label={choice.title}
              checked={@bell == choice}
              on.change={@bell = choice}
            />
            <span>
              <strong>{choice.title}</strong>
              <small>"Weighs {choice.weight}. {difficulty(choice)}."</small>
            </span>
            <small class="tally">{score_in_words(choice)}</small>
          </label>
        }
      </fieldset>
      <label>
        "River number"
        <input
          inputmode="numeric"
          placeholder="Any river"
          aria-label="River number"
          aria-invalid={@is_mistyped}
          value={edit @typed_river}
        />
        if @is_mistyped {
          <small class="danger" role="alert">"Rivers are numbered from 1 to 999999."</small>
        } else {
          <small>"The same number deals the same ice and the same dice."</small>
        }
      </label>
      if play.is_underway {
        <p class="warning">
          <strong>"This gives up the crossing that you’re on."</strong> " {giving_up_counts}"
        </p>
      }
      <footer>
        <button type="button" on.click={on.close()}>"Cancel"</button>
        <button class="primary" disabled={@is_mistyped}>"Deal the river"</button>
      </footer>
    </form>
  </dialog.Dialog>
}

pub fn score_in_words(bell: Bell) -> Text {
  score = play.logbook.score(bell)
  if score.tries == 0 { "Not tried yet" } else { "{score.delivered} of {score.tries} delivered" }
}

fn river_number(text: Str) -> RiverNumber? { RiverNumber.of(try text.trim().to_int()) }

pub action copy_link() {
  skip if running

  link = "{window.location.origin}/?river={play.crossing.river}&bell={play.crossing.bell.name}"
  if await Clipboard.write(link) {
    toasts.show("Link copied. It deals the same ice and the same dice.", kind: :success)
  } else {
    toasts.show("The link couldn’t be copied. It’s {link}", kind: :error, duration: 0s)
  }
}

// The link is then taken out of the address, so that a reload doesn't follow it again.
task follow_link {
  asked = router.query("river") else return
  bell = Bell.from_name(router.query("bell") else "church")
  router.replace("/")
  (some(river), some(chosen)) = (river_number(asked), bell) else {
    toasts.show("That link doesn’t lead to any river.", kind: :warning)
    return
  }

  if river == play.crossing.river and chosen == play.crossing.bell { return }
  question = "Give up your crossing for river {river}?"
  if play.is_underway
      and not await dialog.confirm(
        question,
        detail: giving_up_counts,
        accept: "Give it up",
        decline: "Keep hauling",
      ) {
    return
  }

  play.start(river, chosen)
}
