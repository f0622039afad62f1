// The water, the banks and the weather. The snow melts back a little with each day.
import browser
import ../rules/chart { days_to_thaw }
import ../rules/river { lane_count, stretch_count }
import ./ink { Pen, at, scatter }
import ./layout { Layout, Point }
import ./motion { Motion }
import ./scene { Scene }
import ./village

type Prop = pine | foundry | church | house(walls: Literal) | villager(coat: Literal)

pub table church_foot(layout: Layout) -> Point {
  :wide => Point { x: 1196.0, y: 196.0 }
  :tall => Point { x: 66.0, y: 950.0 }
}

// Those at the back come first.
fn props(layout: Layout) -> List<(Prop, F64, F64)> {
  church = church_foot(layout)
  match layout {
    :wide => [
      (:pine, 24.0, 58.0), (:pine, 82.0, 70.0), (:foundry, 62.0, 170.0),
      (:villager("#3f5f8f"), 28.0, 206.0), (:pine, 26.0, 372.0), (:pine, 70.0, 408.0),
      (:pine, 22.0, 450.0), (:pine, 94.0, 476.0), (:pine, 58.0, 492.0),
      (:pine, 1256.0, 70.0), (:church, church.x, church.y),
      (:villager("#b5403c"), 1232.0, 224.0), (:villager("#2f6f63"), 1252.0, 230.0),
      (:villager("#6b4c9a"), 1196.0, 336.0), (:villager("#c9822b"), 1214.0, 330.0),
      (:house("#b5523f"), 1244.0, 392.0), (:house("#d9a441"), 1192.0, 446.0),
      (:pine, 1256.0, 484.0),
    ]
    :tall => [
      (:foundry, 62.0, 84.0), (:villager("#3f5f8f"), 120.0, 78.0),
      (:pine, 352.0, 56.0), (:pine, 394.0, 78.0), (:pine, 318.0, 70.0),
      (:pine, 392.0, 866.0), (:church, church.x, church.y), (:house("#b5523f"), 330.0, 904.0),
      (:villager("#b5403c"), 164.0, 922.0), (:villager("#2f6f63"), 186.0, 932.0),
      (:villager("#6b4c9a"), 228.0, 926.0), (:villager("#c9822b"), 252.0, 936.0),
      (:house("#d9a441"), 376.0, 950.0),
    ]
  }
}

pub fn draw(pen: Pen, scene: Scene, motion: Motion) {
  layout = scene.layout
  ink.block(pen, 0.0, 0.0, layout.width, layout.height, "#0e2440")
  draw_bank(pen, layout, -0.72, -1.0, thaw(scene))
  draw_bank(pen, layout, F64(stretch_count) - 0.28, 1.0, thaw(scene))
  draw_grid_names(pen, layout)
  for i, (prop, x, y) in props(layout) {
    at(pen, Point { x, y }, () => draw_prop(pen, prop, scene, motion.time + F64(i) * 0.7))
  }
}

// How near the thaw is, from 0 to 1.
fn thaw(scene: Scene) -> F64 { F64(scene.chart.days_used) / F64(days_to_thaw) }

// `inland` is the direction away from the water, in stretches.
fn draw_bank(pen: Pen, layout: Layout, shore: F64, inland: F64, thawed: F64) {
  ink.polygon(pen, bank_corners(layout, shore - inland * 0.08, inland, 2.0), "#7fa6cc")
  ink.polygon(pen, bank_corners(layout, shore, inland, 0.0), "#d9e6f4")
  pen.save()
  pen.clip()
  for patch in 0..26 {
    center = layout.point(shore + inland * (0.3 + 2.6 * scatter(patch, 1)), F64(patch) / 4.0 - 0.6)
    size = 12.0 + 16.0 * scatter(patch, 2)
    ink.oval(pen, center.x, center.y, size * 1.5, size * 0.4, "#e9f1fa")
    bare = size * (thawed * 1.8 - scatter(patch, 3) * 0.9)
    if bare > 3.0 {
      ink.oval(pen, center.x, center.y, bare, bare * 0.32, "#9db887")
    }
  }

  pen.restore()
}

fn bank_corners(layout: Layout, shore: F64, inland: F64, phase: F64) -> List<(F64, F64)> {
  var corners: List<Point> = [
    layout.point(shore + inland * 5.0, 7.0),
    layout.point(shore + inland * 5.0, -2.0),
  ]
  for step in 0..=64 {
    lane = F64(step) / 8.0 - 1.0
    wander = 0.05 * (lane * 2.6 + phase).sin() + 0.025 * (lane * 6.1 + shore).sin()
    corners.push(layout.point(shore + inland * wander, lane))
  }

  corners.map(corner => (corner.x, corner.y))
}

fn draw_grid_names(pen: Pen, layout: Layout) {
  for stretch in 0..stretch_count {
    point = layout.point(F64(stretch), -0.67)
    ink.write(pen, "{stretch + 1}", point.x, point.y, 12.0, "#8fb0d4")
  }

  for lane in 0..lane_count {
    point = layout.point(-0.95, F64(lane))
    ink.write(pen, river.lane_letter(lane), point.x, point.y, 12.0, "#56749b")
  }
}

fn draw_prop(pen: Pen, prop: Prop, scene: Scene, time: F64) {
  match prop {
    :pine => village.pine(pen)
    :foundry => village.foundry(pen, time)
    :church => village.church(pen)
    :house(walls) => village.house(pen, walls, time)
    :villager(coat) => {
      hop = if scene.chart.fate == :delivered { 6.0 * (time * 6.0).sin().abs() } else { 0.0 }
      village.villager(pen, coat, hop)
    }
  }
}

pub fn draw_snowfall(pen: Pen, scene: Scene, time: F64) {
  for flake in 0..((1.0 - thaw(scene)) * 70.0).to_int_clamped(0, 70) {
    nearness = scatter(flake, 4)
    drift = time * 9.0 + 12.0 * (time * 0.7 + F64(flake)).sin()
    x = (scatter(flake, 5) * scene.layout.width + drift).floor_mod(scene.layout.width)
    fall = time * (14.0 + 24.0 * nearness)
    y = (scatter(flake, 6) * scene.layout.height + fall).floor_mod(scene.layout.height)
    ink.disc(pen, x, y, 0.8 + 1.3 * nearness, "rgb(255 255 255 / 0.35)")
  }
}
