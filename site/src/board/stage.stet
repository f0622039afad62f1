// What the board's parts share: which way the river lies, what's on it, and its cards' ids.
import ../picture/layout { Layout }
import ../picture/scene { Scene }
import ../play
import ../rules/river { Spot }

// This is a copy of the query for "Upright" in layouts.css, which describes the layouts.
const upright = "(width <= 720px), (height <= 500px), (width <= 1000px) and (height <= 600px)"

const landscape = "(orientation: landscape)"

pub var layout = fitting_layout()
pub var is_landscape = Window.matches_media(landscape)

pub live scene = Scene {
  layout: @layout,
  chart: play.chart,
  belief: play.belief,
  plan: play.plan,
  flags: play.flags_ahead,
  plank_sites: play.plank_sites,
  is_hauling: play.haul.running,
  revealed: play.revealed,
  margins: play.margins,
}

pub fn card_id(spot: Spot) -> HtmlName { "card-{spot.index()}" }

fn fitting_layout() -> Layout {
  if Window.matches_media(upright) { :tall } else { :wide }
}

task follow_window {
  loop {
    await Window.wait_for(["resize"])
    @layout = fitting_layout()
    @is_landscape = Window.matches_media(landscape)
  }
}
