// The tally is the logbook's list of results, which has one for each river that has been tried.
part of logbook

// How a crossing ended, or that it was given up.
pub data Result { river: RiverNumber, bell: Bell, is_delivered: Bool }

// Whether the tally has gained this crossing as it stands, unless its river had been tried before.
spec fn has_tallied(before: [Result], after: [Result], tried: Crossing) -> Bool {
  is_delivered = tried.game().chart.fate == :delivered
  if before.any(it => it.river == tried.river) { return after == before }
  after == before + [Result { river: tried.river, bell: tried.bell, is_delivered }]
}

// Only the first try at a river counts, since some of its cards have been seen after that.
fn Logbook.note_result(edit self) {
  // No earlier result ever drops out of the tally.
  claim @results.size >= old @results.size and @results[..old @results.size] == old @results

  if @results.any(earlier => earlier.river == @crossing.river) { return }
  is_delivered = @crossing.game().chart.fate == :delivered
  @results.push(Result { river: @crossing.river, bell: @crossing.bell, is_delivered })
}

// How many of a bell's crossings succeeded, and how many were finished or given up.
pub data Score { delivered: Int, tries: Int }

pub fn Logbook.score(self, bell: Bell) -> Score {
  claim result.delivered == @results.count(it => it.bell == bell and it.is_delivered)
  claim result.tries == @results.count(it => it.bell == bell)

  tried = @results.filter(it => it.bell == bell)
  Score { delivered: tried.count(it => it.is_delivered), tries: tried.size }
}
