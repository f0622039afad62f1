# The Bell on the Ice

A luck-pushing game in a web page. A village has six days to haul its new bell over a frozen river,
whose thickness is dealt as 72 face-down cards. Each day you do three things:

1. **Hitch a team** of one to five horses. Each adds a die, and 2 to the load.
2. **Test the ice.** Pick a card to drill it, for one of your 12 coins, or two if it's far ahead. The
   golden route is the ferryman's suggestion. Switch to Steer to bend it with flags.
3. **Haul.** Every 4 pips pull the sledge one card, and it can't stop short. Where it stops, it adds 2
   strain to the ice.

At the end every card turns over, and you see how close each stretch came to breaking. There are
three bells of different weights, and a link shares a river with a friend. It works with a mouse,
a finger or the keyboard, and "How to play" has the rest.

It's written in Stet, whose pages are experimental. It has been tried only in Chromium.

    stet run --watch    # serves it at http://127.0.0.1:8080, with Node 22.15 or later
    stet test           # the page's tests need Chromium
    stet prove
    stet release        # writes the site to site/dist, to be served at the top of a site

## The rules that it keeps

**Ice breaks exactly when the load exceeds its thickness minus its strain.** This is proved for every
river, roll and route. A haul sinks the sledge if and only if it asks too much of the card where the
team is hitched, of one that it passes over, or of the one that it stops on. It's also proved that a
stop's strain adds to what was there, and that a sledge that doesn't sink goes the distance rolled.
Each horse is proved to add a die and some weight. The amounts, and adding up the pips, are only
tested.

**Cards never change after the deal.** Only game.stet can reach a game's cards, and both of its moves
are proved to leave them alone. A saved crossing is dealt again from its river's number, and that
this gives the same cards is only tested.

**Drilling tells the truth.** It's proved that a hole gives that card's exact thickness and changes no
other card's clue, and that the purse is never overdrawn. Crossing a card tells you a range, because
ice creaks when it has 2 or less to spare. It's proved that no range ever leaves out the true
thickness.

**The suggested route uses only what drilling and crossing have revealed.** The code in advice/ is
given the village's chart, which holds clues and no cards. It's proved that a haul changes no clue
for a card that the sledge hasn't been on, and that a game gives out its cards only once it's over.
A test also swaps every unseen card, and gets the same chart and the same suggestion. The route is
proved to be the cheapest for the tolls that it's given, if the search returns. That those tolls
make it start from the sledge, pass your flags and avoid ice that's known to break is only tested.

**The ending is true to the cards.** Each margin is proved to be the card's thickness less the load
and strain that were recorded for it, and those are proved to exceed the thickness only for a card
that broke. That the record is of the card's worst moment is only tested.

## What's only tested

- Neighboring cards are alike, and every river has a way over that is at least 14 thick.
- Which cards may be drilled and at what price, and which routes a haul accepts.
- The odds. The dice's are checked against a count of every roll. "Risk" is an estimate, which is
  checked against hundreds of played crossings, and runs a little high for the church bell.
- Saving, links, the tally, two tabs at once, the keyboard and the phone's layout.
- What the page shows. Tests read back its text, and the canvas's colors at chosen points. The digits
  that are painted on the canvas were checked only by eye, and nobody has listened to the sounds.

## Where the brief was silent

- The sledge only goes forward, and shifts by at most one lane with each stretch. It may start in
  any lane.
- Horses cost nothing but their weight. A roll that's too low to move still uses up the day, and
  strains the ice again.
- A river's number fixes its dice as well as its cards, so reloading can't roll again.
- The tally counts the first time that each river is played to its end. Giving up isn't counted.

## The code

It's in site/src, with each file's tests beside it.

| Where | What |
|-|-|
| rules/ | The deal, the ice, the chart, the game and the saved logbook. Start with game.stet |
| advice/ | The ferryman: his guess at each card, his route and his odds |
| picture/ | Painting the canvas |
| play.stet | The page's state, and what the player can do |
| The rest | The views, their words and the sounds |

The page uses Stet's look, icons, dialogs, toasts, tooltips, shortcuts and data table. It leaves out
extra/zoomable, since the river turns upright on a phone and needs no zooming, and widgets/tabs,
since Drill and Steer change what a click does and have no panels.
