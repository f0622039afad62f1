// The three things to do in a day.
import icons { Icon }
import ./advice/forecast { Forecast }
import ./dice
import ./play
import ./rules/chart { cheap_reach, plank_price, plank_reach }
import ./rules/ice { plank_relief, strain_per_stop }
import ./rules/team { pips_per_stretch }
import ./words

pub view Controls() {
  <div class="controls">
    <Teams/>
    <Tools/>
    <Hauling/>
  </div>
}

view Teams() {
  load = team.load(play.chart.bell, play.horses)

  <section class="teams" aria-labelledby="teams-title">
    <h2 id="teams-title"><b>"1"</b>"Hitch a team"</h2>
    <p class="hint needs">
      "Ice needed: " <strong>"{load}"</strong> " to pass, "
      <strong>"{load + strain_per_stop}"</strong> " to stop"
      if not play.haul.running and play.chart.underfoot() is some(here) {
        leaving = play.chart.burden(here.spot, play.horses)
        ", " <strong>"{leaving.total()}"</strong> " to leave {here.spot.name()}"
      }
    </p>
    <div class="choices">
      for option in play.forecasts { <TeamChoice option={option}/> }
    </div>
  </section>
}

view TeamChoice(option: Forecast) {
  <button
    id="team-{option.horses}"
    class="plain team"
    aria-pressed={option.horses == play.horses}
    on.click={play.hitch(option.horses)}
  >
    <strong>{words.horses(option.horses)}</strong>
    <span><small>"load "</small><b>"{team.load(play.chart.bell, option.horses)}"</b></span>
    <span data-tip="The ferryman’s guess at the chance that the ice breaks today">
      <small>"risk "</small><b class={risk_tone(option.risk)}>{words.percent(option.risk)}</b>
    </span>
    <span data-tip="The chance that a team of this size, kept every day, beats the thaw if the ice holds">
      <small>"in time "</small>
      <b class={risk_tone((1.0 - option.in_time) / 2.5)}>{words.percent(option.in_time)}</b>
    </span>
  </button>
}

fn risk_tone(risk: F64) -> Literal {
  if risk < 0.08 { "good" } else if risk < 0.25 { "fair" } else { "poor" }
}

view Tools() {
  <section class="tools" aria-labelledby="tools-title">
    <h2 id="tools-title"><b>"2"</b>"Test the ice"</h2>
    <div class="segmented" role="group" aria-label="What choosing a card does">
      <button aria-pressed={play.tool == :drill} on.click={play.choose_tool(:drill)}>
        <Icon name={icons.circle_dot}/>"Drill"
      </button>
      <button aria-pressed={play.tool == :steer} on.click={play.choose_tool(:steer)}>
        <Icon name={icons.flag_triangle_right}/>"Steer"
      </button>
      <button aria-pressed={play.tool == :planks} on.click={play.choose_tool(:planks)}>
        <Icon name={icons.rows_3}/>"Planks"
      </button>
    </div>
    <p class="hint">
      match play.tool {
        :drill => "Pick a card to turn it over. It costs a coin up to {cheap_reach} stretches ahead, and two beyond."
        :steer => {
          "Pick a card to flag it, and the route will go that way. "
          if not play.flags_ahead.is_empty() {
            <button class="link" on.click={play.clear_flags()}>"Clear flags"</button>
          }
        }
        :planks => "Pick a card within {plank_reach} stretches: {plank_relief} off its load, for {plank_price} coins. Pick again to take planks up."
      }
    </p>
  </section>
}

view Hauling() {
  <section class="hauling" aria-labelledby="hauling-title">
    <h2 id="hauling-title"><b>"3"</b>"Roll"</h2>
    if play.latest_roll is some(roll) {
      <dice.Rolled roll={roll} key={play.hauls_begun}/>
    } else {
      <dice.Waiting horses={play.horses}/>
    }
    <button id="haul" class="primary" aria-disabled={play.haul.running} on.click={play.haul()}>
      "Haul with {words.horses(play.horses)}"
    </button>
    <p class="hint">
      "Every {pips_per_stretch} pips pull the sledge one stretch. It has no brake."
    </p>
  </section>
}
