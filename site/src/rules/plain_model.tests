// Plays whole crossings at random, through the logbook and beside a plain model of the game.
import random
import ./chart { Fate }
import ./deal { RiverNumber }
import ./game { Game }
import ./logbook { Logbook, Score }
import ./review
import ./river { Spot }
import ./route { Route }
import ./team { Bell, Team }

// The rules as "How to play" tells them, with none of the game's code. It lists every weighing.
data Model {
  cards: List<Int>,
  stretch: Int = -1,
  lane: Int = 0,
  strain: Int = 0,
  days: Int = 0,
  coins: Int = 12,
  fate: Fate = :crossing,
  holes: List<Int> = [],
  planks: List<Int> = [],
  // Each has a card's position, and its load and strain together.
  weighings: List<(Int, Int)> = [],
  // The same, for planks that were taken from under the sledge, which makes no sound.
  silent_weighings: List<(Int, Int)> = [],
  hitched_load: Int = 0,
}

fn Model.weigh(edit self, full_load: Int) {
  if @stretch < 0 or @fate != :crossing { return }
  card = @stretch * 6 + @lane
  load = if @planks.has(card) { full_load - 3 } else { full_load }
  @weighings.push((card, load + @strain))
  if load > @cards[card] - @strain { @fate = :sunk }
}

fn Model.haul(edit self, bell_weight: Int, dice: [Int], lanes: [Int]) {
  load = bell_weight + 2 * dice.size
  @hitched_load = load
  @days += 1
  @weigh(load)
  for _ in 0..dice.sum() / 4 {
    if @fate != :crossing { return }
    if @stretch == 11 {
      @fate = :delivered
      return
    }

    @stretch += 1
    @lane = lanes[@stretch]
    @strain = 0
    @weigh(load)
  }

  if @stretch >= 0 { @strain += 2 }
  @weigh(load)
  if @fate == :crossing and @days == 6 { @fate = :thawed }
}

fn Model.drill(edit self, stretch: Int, lane: Int) -> Bool {
  (card, ahead) = (stretch * 6 + lane, stretch - @stretch)
  price = if ahead <= 3 { 1 } else { 2 }
  is_in_reach = @stretch < 0 or (lane - @lane).abs() <= ahead
  if not is_in_reach or @possible(card).size == 1 or price > @coins { return false }
  @coins -= price
  @holes.push(card)
  true
}

fn Model.plank(edit self, stretch: Int, lane: Int) -> Bool {
  (card, ahead) = (stretch * 6 + lane, stretch - @stretch)
  is_in_reach = @stretch < 0 or (lane - @lane).abs() <= ahead
  if not is_in_reach or ahead > 3 or @planks.has(card) or @coins < 2 { return false }
  @coins -= 2
  @planks.push(card)
  true
}

// Unlike the game, this looks at the real card to see whether the sledge needs its planks.
fn Model.take_up(edit self, stretch: Int, lane: Int) -> Bool {
  card = stretch * 6 + lane
  is_in_reach = @stretch < 0 or (lane - @lane).abs() <= stretch - @stretch
  if not is_in_reach or not @planks.has(card) { return false }
  if stretch == @stretch {
    if @hitched_load > @cards[card] - @strain { return false }
    @silent_weighings.push((card, @hitched_load + @strain))
  }

  @coins += 2
  @planks = @planks.filter(other => other != card)
  true
}

// The thicknesses that would have broken, creaked and kept quiet just when this card did.
fn Model.possible(self, card: Int) -> List<Int> {
  real = @cards[card]
  if @holes.has(card) { return [real] }
  borne = @weighings.filter(it => it.0 == card).map(it => it.1)
  List.filled_by(21, i => i + 4).filter(other => {
    borne.all(
      total => (other < total) == (real < total) and (other <= total + 2) == (real <= total + 2)
    )
  })
}

// A route that wanders at random, and passes the card that the sledge is on.
fn Model.any_route(self, edit rng: random.Rng) -> Route {
  var lane = if @stretch < 0 { rng.below(6) } else { @lane }
  var lanes = List<river.Lane>()
  for stretch in 0..12 {
    if stretch > @stretch { lane = (lane + rng.below(3) - 1).clamp(0, 5) }
    lanes.push(lane)
  }

  Route { lanes }
}

fn Model.expect_same_as(self, game: Game) {
  known = game.chart
  expect (known.fate, known.days_used, known.coins) == (@fate, @days, @coins)
  expect known.planks.map(spot => spot.index()) == @planks
  for card, clue in known.clues {
    possible = @possible(card)
    expect possible.first() == clue.least and possible.last() == clue.most
  }

  cards = game.revealed() else return
  expect cards.cards.map(card => Int(card)) == @cards

  var closest = Map<Int, Int>()
  for (card, total) in @weighings + @silent_weighings {
    closest[card] = min(closest.get(card) else 99, @cards[card] - total)
  }

  expect review.margins(known, cards).map(it => (it.spot.index(), it.spare))
    == closest.map((card, spare) => (card, spare))
}

// Plays a river at random to its end, through the logbook and the model alike.
fn play_beside_model(number: RiverNumber, bell: Bell, uses_planks: Bool) -> Fate {
  var book = Logbook(number, bell), rng = random.new(number)
  var model = Model { cards: deal.deal(number).cards.map(card => Int(card)) }
  while model.fate == :crossing {
    spot = Spot.at(rng.below(72))
    if rng.below(3) > 0 {
      expect book.record(copy book.crossing, :drill(spot)) == model.drill(spot.stretch, spot.lane)
    } else {
      (horses, route) = (Team(1 + rng.below(5)), model.any_route(edit rng))
      dice = team.roll(number, model.days, horses).dice

      // Planks are tried anywhere, and then on the route, from behind the sledge to too far ahead.
      if uses_planks {
        near = List.filled_by(2, _ => route.spot((model.stretch - 1 + rng.below(6)).clamp(0, 11)))
        for tried in [spot] + near {
          expect book.record(copy book.crossing, :plank(tried))
            == model.plank(tried.stretch, tried.lane)
          model.expect_same_as(book.crossing.game())
        }

        // Taking up is tried anywhere, and on some of the planks, wherever they lie.
        for tried in [spot] + book.crossing.game().chart.planks.filter(_ => rng.below(3) == 0) {
          expect book.record(copy book.crossing, :take_up(tried))
            == model.take_up(tried.stretch, tried.lane)
          model.expect_same_as(book.crossing.game())
        }
      }

      expect book.record(copy book.crossing, :haul(horses, route))
      model.haul(
        [4, 6, 7][Int(bell)],
        dice.map(die => Int(die)),
        route.lanes.map(lane => Int(lane)),
      )
    }

    model.expect_same_as(book.crossing.game())
  }

  delivered = if model.fate == :delivered { 1 } else { 0 }
  expect book.score(bell) == Score { delivered, tries: 1 }
  model.fate
}

test "any crossing goes as a plain model of the rules says" (number: RiverNumber, bell: Bell) {
  for uses_planks in [false, true] { _ = play_beside_model(number, bell, uses_planks) }
}

test "the model agrees about crossings that end in each of the three ways" {
  uses_planks = each(false, true)
  fates = List.filled_by(60, i => play_beside_model(i + 1, :chapel, uses_planks))
  expect fates.has(:delivered) and fates.has(:sunk) and fates.has(:thawed)
}
