// A canvas can't be asked what's written on it. So each frame's words are noted as they're painted,
// and passed to a port where a test can read them.
import browser
import ./patch { Patch }

// Words are `cut_off` if they left no mark at one of their edges, and `covered` if anything was
// later painted on them or right beside them.
pub type Flaw = cut_off | covered

// The place is the middle of the words, in the canvas's own pixels.
pub data Writing { text: Text, x: F64, y: F64, flaw: Flaw? = none }

pub port Reader {
  // Whether to look for flaws, which takes reading the canvas back and is slow.
  is_proofreading() -> Bool
  see(frame: [Writing])
}

// Outside the tests, nobody is reading.
pub data Nobody {}

pub Nobody is Reader {
  fn is_proofreading(self) -> Bool { false }
  fn see(self, _frame: [Writing]) {}
}

pub var is_proofreading = false
var written = List<Writing>()

// While proofreading, this has the canvas around each writing just after it was painted.
var fresh = List<Patch>()

pub fn begin_frame() { @is_proofreading = Reader.is_proofreading() }

pub fn write(pen: CanvasRenderingContext2D, text: Str, x: F64, y: F64) {
  blank = if @is_proofreading { Patch.under(pen, text, x, y) } else { none }
  pen.fill_text(text, x, y)

  to = pen.get_transform()
  var writing = Writing { text, x: to.a * x + to.c * y + to.e, y: to.b * x + to.d * y + to.f }
  if blank is some(before) {
    after = before.again(pen)
    if not after.is_marked_to_its_edges(before) { writing.flaw = :cut_off }
    @fresh.push(after)
  }

  @written.push(writing)
}

pub fn end_frame(pen: CanvasRenderingContext2D) {
  for i, painted in @fresh {
    if painted.again(pen).differs_from(painted) { @written[i].flaw = :covered }
  }

  Reader.see(@written)
  @written = []
  @fresh = []
}
