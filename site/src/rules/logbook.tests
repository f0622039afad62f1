import random
import ./chart { Fate }
import ./review
import ./samples { at, by_way_of, straight }

fn fresh(river: RiverNumber, bell: Bell = :church) -> Logbook { Logbook(river, bell) }

fn Logbook.play_out(edit self, horses: Team) {
  while @record(copy @crossing, :haul(horses, straight(2))) {}
}

test "a crossing that's saved and read back is the same game" {
  var book = fresh(7)
  expect book.record(copy book.crossing, :drill(at("C2")))
  expect book.record(copy book.crossing, :haul(2, straight(2)))
  read_back = json.decode<Logbook>(json.encode(book))
  expect read_back.crossing.game() == book.crossing.game()
  expect read_back.crossing.game().chart.coins == 11
    and read_back.crossing.game().chart.days_used == 1
}

test "planks are saved as a move, and read back" {
  var book = fresh(7)
  expect book.record(copy book.crossing, :plank(at("C2")))
  expect not book.record(copy book.crossing, :plank(at("C2")))
  saved = json.encode(book)
  expect saved.contains(`"moves":[{"plank":{"stretch":1,"lane":2}}]`)
  expect json.decode<Logbook>(saved).crossing.game().chart.planks == [at("C2")]
}

test "taking planks up is saved as a move of its own, and two tabs are paid for it once" {
  var book = fresh(7)
  expect book.record(copy book.crossing, :plank(at("C2")))
  seen = copy book.crossing
  expect book.record(seen, :take_up(at("C2")))
  expect not book.record(seen, :take_up(at("C2")))
  expect not book.record(copy book.crossing, :take_up(at("C2")))

  saved = json.encode(book)
  expect saved.contains(`[{"plank":{"stretch":1,"lane":2}},{"take_up":{"stretch":1,"lane":2}}]`)
  expect json.decode<Logbook>(saved).crossing.game() == fresh(7).crossing.game()
}

test "of two tabs that move from the same position, only the first is heard" {
  var book = fresh(7)
  seen = copy book.crossing
  expect book.record(seen, :drill(at("C2")))
  expect not book.record(seen, :haul(5, straight(0)))
  expect book.crossing.moves == [:drill(at("C2"))]
}

test "saved moves that the rules refuse are passed over" {
  twice = Crossing { river: 7, bell: :church, moves: [:drill(at("C2")), :drill(at("C2"))] }
  expect twice.game().chart.coins == 11
}

test "only the first try at a river is counted, under its own bell" {
  var book = fresh(7, :great)
  book.play_out(1)
  book.crossing = Crossing { river: 7, bell: :chapel }
  book.play_out(3)
  expect book.crossing.game().chart.is_over()
  expect book.tally(:great) == (0, 1) and book.tally(:chapel) == (0, 0)
}

type Deed =
  | drill(Spot)
  | plank(Spot)
  | take_up_latest
  | haul(Team)
  | flag(Spot)
  | deal(is_revisit: Bool, bell: Bell, is_stale: Bool)

// The tally is worked out beside the logbook, from each river's first crossing that had a move.
test "each river that's tried and then finished or left is tallied once" (deeds: List<Deed>) {
  var book = fresh(7), expected = List<Result>(), has_spent = false
  for deed in deeds {
    var seen = copy book.crossing, is_left = false
    match deed {
      :drill(spot) => _ = book.record(seen, :drill(spot))
      :plank(spot) => _ = book.record(seen, :plank(spot))
      :take_up_latest => if seen.game().chart.planks.last() is some(spot) {
        _ = book.record(seen, :take_up(spot))
      }
      :haul(horses) => _ = book.record(seen, :haul(horses, straight(3)))
      :flag(spot) => _ = book.set_choices(copy book, Choices { flags: [spot] })
      :deal(is_revisit, bell, is_stale) => {
        shown = if is_stale { Crossing { river: 1, bell } } else { seen }
        is_left = book.start(shown, if is_revisit { 7 } else { seen.river + 1 }, bell)
      }
    }

    tried = if is_left { seen } else { book.crossing }
    known = tried.game().chart
    is_due = known.is_over() or (is_left and (known.days_used > 0 or has_spent))
    has_spent = not is_left and (has_spent or known.coins < 12)
    if is_due and not expected.any(it => it.river == tried.river) {
      expected.push(Result {
        river: tried.river,
        bell: tried.bell,
        is_delivered: known.fate == :delivered,
      })
    }

    expect book.results == expected
  }
}

test "a save from the first version is read as the same crossing" {
  drilled = `{"drill":{"stretch":1,"lane":2}}`
  hauled = `{"haul":[3,{"lanes":[3,3,3,3,3,3,3,3,3,3,3,3]}]}`
  book = json.decode<Logbook>(
    `{"crossing":{"river":7,"bell":"church","moves":[`
      + drilled
      + ","
      + hauled
      + "]},"
      + `"results":[{"river":5,"bell":"great","is_delivered":true}]}`
  )

  known = book.crossing.game().chart
  expect known.clue(at("C2")).least == 18 and known.underfoot()?.spot == at("D3")
  expect book.tally(:great) == (1, 1)
  expect book.choices == Choices { horses: 3, flags: [] }
}

// The rules as "How to play" tells them, with none of the game's code. It lists every weighing.
data Model {
  cards: List<Int>,
  stretch: Int = -1,
  lane: Int = 0,
  strain: Int = 0,
  days: Int = 0,
  coins: Int = 12,
  fate: Fate = :crossing,
  holes: List<Int> = [],
  planks: List<Int> = [],
  // Each has a card's position, and its load and strain together.
  weighings: List<(Int, Int)> = [],
  // The same, for planks that were taken from under the sledge, which makes no sound.
  silent_weighings: List<(Int, Int)> = [],
  hitched_load: Int = 0,
}

fn Model.weigh(edit self, full_load: Int) {
  if @stretch < 0 or @fate != :crossing { return }
  card = @stretch * 6 + @lane
  load = if @planks.has(card) { full_load - 3 } else { full_load }
  @weighings.push((card, load + @strain))
  if load > @cards[card] - @strain { @fate = :sunk }
}

fn Model.haul(edit self, bell_weight: Int, dice: [Int], lanes: [Int]) {
  load = bell_weight + 2 * dice.size
  @hitched_load = load
  @days += 1
  @weigh(load)
  for _ in 0..dice.sum() / 4 {
    if @fate != :crossing { return }
    if @stretch == 11 {
      @fate = :delivered
      return
    }

    @stretch += 1
    @lane = lanes[@stretch]
    @strain = 0
    @weigh(load)
  }

  if @stretch >= 0 { @strain += 2 }
  @weigh(load)
  if @fate == :crossing and @days == 6 { @fate = :thawed }
}

fn Model.drill(edit self, stretch: Int, lane: Int) -> Bool {
  (card, ahead) = (stretch * 6 + lane, stretch - @stretch)
  price = if ahead <= 3 { 1 } else { 2 }
  is_in_reach = @stretch < 0 or (lane - @lane).abs() <= ahead
  if not is_in_reach or @possible(card).size == 1 or price > @coins { return false }
  @coins -= price
  @holes.push(card)
  true
}

fn Model.plank(edit self, stretch: Int, lane: Int) -> Bool {
  (card, ahead) = (stretch * 6 + lane, stretch - @stretch)
  is_in_reach = @stretch < 0 or (lane - @lane).abs() <= ahead
  if not is_in_reach or ahead > 3 or @planks.has(card) or @coins < 2 { return false }
  @coins -= 2
  @planks.push(card)
  true
}

// Unlike the game, this looks at the real card to see whether the sledge needs its planks.
fn Model.take_up(edit self, stretch: Int, lane: Int) -> Bool {
  card = stretch * 6 + lane
  is_in_reach = @stretch < 0 or (lane - @lane).abs() <= stretch - @stretch
  if not is_in_reach or not @planks.has(card) { return false }
  if stretch == @stretch {
    if @hitched_load > @cards[card] - @strain { return false }
    @silent_weighings.push((card, @hitched_load + @strain))
  }

  @coins += 2
  @planks = @planks.filter(other => other != card)
  true
}

// The thicknesses that would have broken, creaked and kept quiet just when this card did.
fn Model.possible(self, card: Int) -> List<Int> {
  real = @cards[card]
  if @holes.has(card) { return [real] }
  borne = @weighings.filter(it => it.0 == card).map(it => it.1)
  List.filled_by(21, i => i + 4).filter(other => {
    borne.all(
      total => (other < total) == (real < total) and (other <= total + 2) == (real <= total + 2)
    )
  })
}

// A route that wanders at random, and passes the card that the sledge is on.
fn Model.any_route(self, edit rng: random.Rng) -> Route {
  var lane = if @stretch < 0 { rng.below(6) } else { @lane }
  var lanes = List<river.Lane>()
  for stretch in 0..12 {
    if stretch > @stretch { lane = (lane + rng.below(3) - 1).clamp(0, 5) }
    lanes.push(lane)
  }

  Route { lanes }
}

fn Model.expect_same_as(self, game: Game) {
  known = game.chart
  expect (known.fate, known.days_used, known.coins) == (@fate, @days, @coins)
  expect known.planks.map(spot => spot.index()) == @planks
  for card, clue in known.clues {
    possible = @possible(card)
    expect possible.first() == clue.least and possible.last() == clue.most
  }

  cards = game.revealed() else return
  expect cards.cards.map(card => Int(card)) == @cards

  var closest = Map<Int, Int>()
  for (card, total) in @weighings + @silent_weighings {
    closest[card] = min(closest.get(card) else 99, @cards[card] - total)
  }

  expect review.margins(known, cards).map(it => (it.spot.index(), it.spare))
    == closest.map((card, spare) => (card, spare))
}

// Plays a river at random to its end, through the logbook and the model alike.
fn play_beside_model(number: RiverNumber, bell: Bell, uses_planks: Bool) -> Fate {
  var book = fresh(number, bell), rng = random.new(number)
  var model = Model { cards: deal.deal(number).cards.map(card => Int(card)) }
  while model.fate == :crossing {
    spot = Spot.at(rng.below(72))
    if rng.below(3) > 0 {
      expect book.record(copy book.crossing, :drill(spot)) == model.drill(spot.stretch, spot.lane)
    } else {
      (horses, route) = (Team(1 + rng.below(5)), model.any_route(edit rng))
      dice = team.roll(number, model.days, horses).dice

      // Planks are tried anywhere, and then on the route, from behind the sledge to too far ahead.
      if uses_planks {
        near = List.filled_by(2, _ => route.spot((model.stretch - 1 + rng.below(6)).clamp(0, 11)))
        for tried in [spot] + near {
          expect book.record(copy book.crossing, :plank(tried))
            == model.plank(tried.stretch, tried.lane)
          model.expect_same_as(book.crossing.game())
        }

        // Taking up is tried anywhere, and on some of the planks, wherever they lie.
        for tried in [spot] + book.crossing.game().chart.planks.filter(_ => rng.below(3) == 0) {
          expect book.record(copy book.crossing, :take_up(tried))
            == model.take_up(tried.stretch, tried.lane)
          model.expect_same_as(book.crossing.game())
        }
      }

      expect book.record(copy book.crossing, :haul(horses, route))
      model.haul(
        [4, 6, 7][Int(bell)],
        dice.map(die => Int(die)),
        route.lanes.map(lane => Int(lane)),
      )
    }

    model.expect_same_as(book.crossing.game())
  }

  expect book.tally(bell) == (if model.fate == :delivered { 1 } else { 0 }, 1)
  model.fate
}

test "any crossing goes as a plain model of the rules says" (number: RiverNumber, bell: Bell) {
  for uses_planks in [false, true] { _ = play_beside_model(number, bell, uses_planks) }
}

test "the model agrees about crossings that end in each of the three ways" {
  uses_planks = each(false, true)
  fates = List.filled_by(60, i => play_beside_model(i + 1, :chapel, uses_planks))
  expect fates.has(:delivered) and fates.has(:sunk) and fates.has(:thawed)
}

test "of the first 200 rivers, only these can't be won" {
  set_time_limit(120s)
  lost =
    Bell.all.map(bell => List.filled_by(200, i => i + 1).filter(it => not is_winnable(it, bell)))
  expect lost
    == [[], [94, 129], [3, 54, 86, 94, 95, 115, 128, 129, 140, 144, 149, 153, 172, 174, 183, 200]]
}

test "river 94 doesn't count as winnable, though planks on D6 make a way over" {
  over = by_way_of("AAABCDEFEDDC")
  first_day: List<Move> = [:haul(5, over)]
  later: List<Move> = [:haul(5, over)] + List.filled(4, Move.haul(3, over))
  bare = Crossing { river: 94, bell: :church, moves: first_day + later }
  planked = Crossing { ..bare, moves: first_day + [Move.plank(at("D6"))] + later }
  expect bare.game().chart.fate == :sunk and planked.game().chart.fate == :delivered
  expect not is_winnable(94, :church)
}

test "a tally is salvaged just when it's whole, wherever a save is cut or spoiled" (
  results: List<Result>,
  moves: List<Move>,
  place: u16,
  noise: Text,
) {
  saved = json.encode(Logbook { crossing: Crossing { river: 7, bell: :great, moves }, results })
  tally_starts = saved.cut_text(`"results"`).0.size
  spoiled_at = Int(place) % tally_starts
  spoiled = Logbook.salvage(saved[..spoiled_at] + noise + saved[spoiled_at + 1..], 9, :church)
  expect spoiled.results == results and spoiled.loss == :crossing

  // Only the closing brace can be spared.
  kept = saved.size - 1 - Int(place) % saved.size
  cut = Logbook.salvage(saved[..kept], 9, :church)
  if kept == saved.size - 1 {
    expect cut.loss == :crossing and cut.results == results
  } else {
    expect cut.loss == :crossing_and_tally and cut.results.is_empty()
  }
}

test "a tally that's missing, or has a result that can't be read, isn't called safe" {
  unread = each(
    "",
    "null",
    `{}`,
    `{"results":null}`,
    `{"results":[{"river":0,"bell":"great","is_delivered":true}]}`,
  )
  expect Logbook.salvage(unread, 9, :church).loss == :crossing_and_tally
}

expect Logbook.salvage(`"results"results":[]}`, 9, :church).loss == :crossing
