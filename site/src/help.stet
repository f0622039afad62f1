import widgets/dialog
import widgets/shortcuts
import ./keys
import ./rules/chart { cheap_reach, days_to_thaw, plank_price, plank_reach, purse }
import ./rules/deal { ford_thickness }
import ./rules/ice { creak_margin, plank_relief, strain_per_stop }
import ./rules/team { horse_weight, pips_per_stretch }

pub view Help(on.close) {
  <dialog.Dialog class="help" aria-labelledby="help-title" on.close={on.close()}>
    <h2 id="help-title" tabindex="-1" autofocus>"How to play"</h2>
    <p>
      "The new bell has to cross the river in {days_to_thaw} days. Each card hides a thickness of ice, and "
      "neighbors tend to be alike. There’s always a way over that is {ford_thickness} thick or more."
    </p>
    <p class="law">"Ice breaks when " <strong>"load > thickness − strain"</strong></p>
    <ol>
      <li>
        <strong>"Hitch a team. "</strong>
        "Each horse adds a die, and {horse_weight} to the load. The card that you’re standing on has to bear the new team too."
      </li>
      <li>
        <strong>"Test the ice. "</strong>
        "You have {purse} coins for the whole crossing. A hole costs one coin within {cheap_reach} cards, and two further out. "
        "The golden route is the ferryman’s suggestion, and he knows only what you do. Plant flags to steer it."
      </li>
      <li>
        <strong>"Haul. "</strong>
        "Every {pips_per_stretch} pips pull the sledge one card, or stretch, along the route, and it can’t stop short. "
        "Where it stops, it adds {strain_per_stop} strain to the ice, and again each day that it’s stuck there."
      </li>
    </ol>
    <p class="planks">
      <strong>"Planks "</strong>
      "take {plank_relief} off the load on one card for as long as they’re down, and cost {plank_price} coins from the same purse. "
      "Lay them under the sledge, or up to {plank_reach} cards ahead, even face down. They take no time and reveal nothing. "
      "The ferryman counts those that are down, but his route may leave them. "
      "Pick the card again with Planks to take them up and get the {plank_price} coins back, "
      "unless the sledge can’t get there any more, or they’re all that holds it up."
    </p>
    <p class="chances">
      <strong>"A card’s chances "</strong>
      "show when you point at it, or hold a finger on it for half a second. "
      "Holding picks nothing, and the tip stays until your next touch. A tap picks the card, and a swipe only scrolls."
    </p>
    <Legend/>
    <details>
      <summary>"Keys"</summary>
      <p>"The arrow keys move among the cards, and Enter picks one."</p>
      <shortcuts.Sheet commands={keys.commands}/>
    </details>
    <footer><button class="primary" on.click={on.close()}>"To the river"</button></footer>
  </dialog.Dialog>
}

view Legend() {
  <dl class="legend">
    <dt class="drilled">"17"</dt>
    <dd>"Drilled, so it’s exactly that."</dd>
    <dt>"17?"</dt>
    <dd>"The ferryman’s guess, from the cards nearby."</dd>
    <dt>"15+"</dt>
    <dd>"Crossed in silence, so it’s at least that."</dd>
    <dt>"12–14"</dt>
    <dd>"It creaked, which ice does with {creak_margin} or less to spare."</dd>
    <dt class="timber">"planks"</dt>
    <dd>"The load there is {plank_relief} less. Its thickness and strain are the same."</dd>
    <dt class="odds">"33%"</dt>
    <dd>"The chance that today’s dice stop you there."</dd>
    <dt class="word">"risk"</dt>
    <dd>"His guess at the chance that the ice breaks today."</dd>
    <dt class="word">"in time"</dt>
    <dd>"The chance that this team beats the thaw, if the ice holds."</dd>
  </dl>
}
