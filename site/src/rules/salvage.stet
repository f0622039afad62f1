// Rescues the tally from a save that can't be read, and notes what was lost.
part of logbook

// What was lost with a save that couldn't be read.
pub type Loss = crossing | crossing_and_tally

// A saved logbook, read for its tally and nothing else.
data TallyOnly is Json { results: List<Result> }

// Starts a new crossing in place of a save that can't be read, and keeps its tally if that can be.
pub fn Logbook.salvage(unread: Str, river: RiverNumber, bell: Bell) -> Logbook {
  claim result.crossing == Crossing { river, bell } and result.choices == Choices {}

  // Whatever stands where the crossing should be, it neither costs a result nor adds one.
  claim if json.try_decode<TallyOnly>(unread) is some(kept) {
    result.results == kept.results and result.loss == :crossing
  }

  // Nothing is lost without a word, and nobody whose tally was kept is told otherwise.
  claim result.loss is not none
  claim if result.loss == :crossing_and_tally { result.results.is_empty() }

  crossing = Crossing { river, bell }
  match read_tally(unread) {
    some(kept) => Logbook { crossing, loss: :crossing, results: kept.results }
    none => Logbook { crossing, loss: :crossing_and_tally }
  }
}

// The tally may be whole even where the text around it is no longer JSON. A save ends with it:
//
//     {"crossing":{…},"choices":{…},"results":[{"river":3,"bell":"chapel","is_delivered":true}]}
//
// So this takes what lies between the last `results` and the last `]`, and puts `{"results` before
// that and `]}` after it, which makes a save that has only a tally.
fn read_tally(text: Str) -> TallyOnly? {
  if json.try_decode<TallyOnly>(text) is some(whole) { return whole }
  after_name = try text.split_text("results").list().last()
  (between, some(_)) = after_name.cut_last(']') else return none
  json.try_decode<TallyOnly>(`{"results` + between + `]}`)
}

pub fn Logbook.dismiss_loss(edit self) {
  claim self == Logbook { ..old self, loss: none }

  @loss = none
}
