// A canvas can't be asked what's written on it. So each frame's words are noted as they're painted,
// and passed to a port where a test can read them.
import browser

// The place is the middle of the words, in the canvas's own pixels.
pub data Writing { text: Text, x: F64, y: F64 }

pub port Reader {
  see(frame: [Writing])
}

// Outside the tests, nobody is reading.
pub data Nobody {}

pub Nobody is Reader {
  fn see(self, _frame: [Writing]) {}
}

var written = List<Writing>()

pub fn note(pen: CanvasRenderingContext2D, text: Str, x: F64, y: F64) {
  to = pen.get_transform()
  @written.push(Writing { text, x: to.a * x + to.c * y + to.e, y: to.b * x + to.d * y + to.f })
}

pub fn end_frame() {
  Reader.see(@written)
  @written = []
}
