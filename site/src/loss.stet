// Tells the player what was lost with a save that couldn't be read.
import ./dealer
import ./rules/logbook { Loss }

table apology(loss: Loss) -> Str {
  :crossing           => "Your last crossing couldn’t be read, so this is a new one. Your tally is safe."
  :crossing_and_tally => "Your saved crossing and tally couldn’t be read, so both start afresh."
}

pub view LossNotice() {
  if dealer.logbook.loss is some(loss) {
    <div class="loss">
      <p role="alert">{apology(loss)}</p>
      <button class="small" on.click={dealer.dismiss_loss()}>"Dismiss"</button>
    </div>
  }
}
