// Keeps the sledge in sight. The page can't scroll to a painted thing, so an element marks its
// place.
import ../play
import ./stage

pub view Lookout() {
  <div id="lookout" style.top="{stage.scene.sledge_place().y / stage.layout.height * 100.0}%"></div>
}

// The page scrolls to the sledge as a haul begins or a phone is turned, and goes along with it.
task follow_sledge {
  restart on stage.scene.sledge_place(), play.hauls_begun, stage.is_landscape

  await next_draw()
  Window.scroll_into_view("lookout")
}
