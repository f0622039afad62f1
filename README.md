# The Bell on the Ice

A luck-pushing game in a web page. A village has six days to haul its new bell over a frozen river,
whose thickness is dealt as 72 face-down cards. Each day you do three things:

1. **Hitch a team** of one to five horses. Each adds a die, and 2 to the load.
2. **Test the ice.** Pick a card to drill it, for one of your 12 coins, or two if it's far ahead. The
   golden route is the ferryman's suggestion. Switch to Steer to bend it with flags, or to Planks
   to ease thin ice.
3. **Haul.** Every 4 pips pull the sledge one card, and it can't stop short. Where it stops, it adds 2
   strain to the ice.

At the end every card turns over, and you see how close each stretch came to breaking. There are
three bells of different weights, and a link shares a river with a friend. It works with a mouse,
a finger or the keyboard, and "How to play" has the rest.

It's written in Stet, whose pages are experimental. It has been tried only in Chromium.

    stet run --watch    # serves it at http://127.0.0.1:8080, with Node 22.15 or later
    stet test           # the page's tests need Chromium, and --scripts adds those of high contrast
    stet prove
    stet release        # writes the site to site/dist, to be served at the top of a site

## Planks

Planks are the third tool, with the key P. Picking a card planks it, for 2 coins from the same purse.
It has to be the card under the sledge, or one that the sledge can get to within 3 stretches, and it
may be face down. Picking it again takes them up. Neither takes any time, makes a sound or reveals
anything.

- **On a planked card the load is 3 less,** as the team is hitched, as it passes and as it stops.
  Thickness and strain are untouched. Breaking, creaking and the ranges all go by the lighter load.
- **A refusal costs nothing,** and gives the first reason that applies: the sledge can't get there,
  it's too far ahead, or you can't pay. Nothing can be laid or taken up during a haul or after the
  ending.
- **Taking planks up gives their 2 coins back,** on any day and with an empty purse. The card bears the
  full load again, and can be planked again at the usual price. Planks that the sledge has left behind,
  or can't get to, are gone for good. Drill and Steer leave planks alone.
- **Planks that are holding the sledge up can't be taken up,** since the ice would break at once. That
  goes by the team that hauled it there, whichever is chosen next. It's so just when the card creaked
  under its planks last night, so the refusal tells you nothing new.
- **Other planks under the sledge do come up,** and the full load then counts toward that card's worst
  moment. It doesn't creak, and is drawn cracked only if you know that it has 2 or less to spare.
- **The ferryman counts the planks that are down,** in his route, the risks, the tips, "holds",
  "don't stop", "breaks" and "to leave". He never lays any or counts on more, and his route may leave
  them. The team buttons, "to pass" and "to stop" keep the full load.
- **While the tool is chosen,** the cards that can take planks stand out, and their tips also give
  their chances with planks. A card's tip also says so if a pick would take its planks up.
- **The ending marks the planked cards,** and uses the load that each really bore at its worst moment.
  So planks that are laid under the sledge don't improve the night before.

## Tips

A card's tip gives its chances. A mouse gets it by resting on the card, the keyboard by the focus, and
a finger by being held there for half a second. Lifting that finger picks nothing, with any tool, and
the tip stays until the next touch or key. That touch works as usual, even on a card that the tip
covers. A card has no tip during a haul, after the ending, or if the sledge can't get to it, and
holding it then does nothing. Only cards have tips for a finger.

## The rules that it keeps

The proofs are about the game's rules, a move at a time. The page works out the crossing by replaying
all of its moves, and then draws it. That replay, what's drawn and the browser's storage are
[only tested](#whats-only-tested), and every rule below relies on them.

Here a *clue* is what you know of a card: its thickness, or a range that it lies in. The *chart* is all
that you can see: the clues, the planks, the purse, the day and the sledge's trail.

**Ice breaks exactly when the load exceeds its thickness minus its strain.** This is proved for every
river, roll and route. A haul sinks the sledge if and only if it asks too much of the card where the
team is hitched, of one that it passes over, or of the one that it stops on. It's also proved that a
stop's strain adds to what was there, that each horse adds a die and 2 to the load, and that a sledge
that doesn't sink goes a card for every 4 pips, or to the far bank. The bells' weights, the 2 strain
of a stop, the six days and the 12 coins are only tested.

**Cards never change after the deal.** It's proved that drilling, hauling, laying planks and taking
them up leave the cards alone, and that a saved crossing has the cards that its river's number deals.
That a later version deals the same cards and dice is only tested, on 300 rivers.

**Drilling tells the truth.** It's proved that a hole gives that card's exact thickness, changes no
other card's clue, costs its stated price and never overdraws the purse. So is that you may drill any
card that's in doubt and in reach, if you can pay. Crossing a card tells you a range, because ice
creaks when it has 2 or less to spare. It's proved that no range ever leaves out the true thickness,
and that a card marked "holds", "don't stop" or "breaks" would do just that.

**Planks take exactly 3 off the load on their own card, for 2 coins paid once.** It's proved that
laying them takes no time, strains nothing, gives no clue and eases no other card, and that no hole or
haul takes them up. The other rules' proofs all count the lighter load. It's also proved just when
planks are refused and why, that a refusal changes nothing, and that no hidden card affects the answer.

With the same roll and the same route, planks are proved never to sink a haul that would have held.
But laying them can move the suggested route onto other cards, and those may break.

That planks leave the dice alone, and that the risks and the tips count them, are only tested.

**Taking planks up gives back just their 2 coins, once.** It's proved that the coins come only for
planks that were down and now aren't, and that the card then bears the full load. Nothing else on the
chart changes, except that the full load may be a new worst moment for the card under the sledge. So it
takes no time, sinks nothing and gives no clue.

It's proved just when it's refused, and that no hidden card affects the answer. Until the ending,
planks in reach are proved to stay down only if the ice under the sledge really would break without
them. That a pick chooses rightly between laying and taking up, and does neither while a haul is shown,
is only tested.

**The suggested route uses only what drilling and crossing have revealed, and the rules that every
player is told.** The ferryman's code, in advice/, is given the chart, which holds clues and no cards.

- It's proved that the chart gives away nothing but its clues: after any move, another river that fits
  those clues would have given the very same chart (rules/secrecy.stet). So is that a haul tells you
  no more than its sounds do, and that the cards are turned over only once the crossing has ended.
- The ferryman can't work out the cards or the dice from the river's number. The compiler lets only
  rules/logbook.stet and dealer.stet deal a river or try out a move (package.stet).
- That those two files and play.stet hand the ferryman the real chart is only tested. A test plays six
  days, and compares the page's route, risks and guesses with those from a chart of its own.

Each team's route is proved to start from the sledge, and to pass your flags if any route can. If some
such route has no card that's known to break as that team passes, it's proved to have none either.

It isn't proved to be the safest. The ferryman scores each card for its risk, and his search is proved
to find the lowest total, but the scores are only tested. So is that the flags you plant can always be
joined, and that the page shows each team its own route and odds.

**The ferryman remembers the promised way over.** When five cards of a stretch are known to be under 14,
he takes the sixth to be at least 14, in his guesses, tips, risks and route. It stays face down, isn't
marked "holds", and can still be drilled.

It's proved that every dealt river has a card of 14 or more in each stretch, that this rule rules out
just the thicknesses that would leave a stretch without one, and so that it never rules out the truth.
That his guesses, tips, risks and route use the rule is only tested.

**The ending is true to the cards.** It's proved that each haul records the worst moment of every card
that the sledge is on, whether as the team is hitched, as it passes or as it stops, and leaves the
earlier cards' records alone. What a card had to spare is proved to be its thickness less that load and
strain, and to be below 0 only if it broke. The closest call is proved to be the card with least to
spare. A card is proved to be marked as planked just when it has planks at the end, whether or not it
had them at its worst moment.

**A river that the page picks can always be won.** That covers a first visit, "Cross another river"
and a blank river number. With the chosen bell and that river's dice, some choice of teams and route
delivers the bell within the six days, without planks. It may not be the ferryman's, since he learns
nothing from this. A typed or linked number is dealt whether it can be won or not.

This is checked each time that a river is picked: a search proposes the hauls, and the real game plays
them. It's proved that no river is picked without passing that check. That the search misses no way
over is only tested, on 200 rivers, and so is that each of the three ways to start deals the river that
was picked.

**Giving up counts as not delivered.** Leaving an unfinished crossing that has a hole, planks or a
haul in it, by "New crossing" or by a link, adds a try under that crossing's bell, even if the planks
have all been taken up. Flags and a team alone add nothing, and nor does a refused or canceled deal.
Only a river's first try counts, so a later win there isn't tallied. A last haul that's still being
shown counts once, as it really ended. Both warnings about giving up say that it counts, in the same
words however that haul ends.

It's proved that finishing a crossing, or leaving one that has a move in it, adds just its result
unless that river has one already, and that no other move, choice or deal changes the results. Each
bell's tally is proved to count its own results and no others. The warnings, and the tally's words, are
only tested.

**A tab that has fallen behind can't overwrite your crossing.** It's proved that a move or a deal is
refused if the saved crossing isn't the one that the tab says it was showing. Otherwise every lawful
move is recorded, and none drops a result from the tally. That a tab says what it really showed is only
tested.

The browser can still lose what was saved. If it's killed it may forget the latest moves, and if two
tabs save in the same instant, one of the moves may be lost.

**A tally that can be read outlasts a crossing that can't.** A save that's damaged, or too new to read,
gives way to a new river with the church bell, and its crossing adds nothing to the tally. The tally
is kept if all of it can be read. Either way the page says what was lost, until you dismiss the message
or make a move: a hole, planks or a haul. A team, a flag, a deal or a reload leaves it there. The old
text is left alone until the next save, and is then kept under `logbook.unread`. A tab that's already
open finds such a save at its next move, choice or deal.

It's proved that a save that's still JSON with a readable tally gives back just that tally, that a loss
is always noted, and that a move clears the note and a deal doesn't. Finding the tally in text that's no
longer JSON is only tested. So is that the page does this for just the saves that it can't read, and
shows the message.

### Limits

- The ferryman reasons no further from the promised way over than that one rule. He makes nothing of it
  while two cards of a stretch could still be 14, nor of its having to join up from stretch to stretch.
- The first day's dice share their random numbers with the deal, so A1 is half a point thicker on
  average after a third die of 6 than after a 1. The ferryman doesn't use this. They stay as they are,
  since parting them would change the dice in every save and link.
- A stop whose chance is under 0.5% has no tag, though the card's tip and the risk count it.
- A version from before planks can't read a save whose crossing has had any, and one from before they
  could be taken up can't read a crossing in which some were. Neither keeps the tally then. So
  reload any old tab first, and expect a rollback that far to cost those players their tally.

## What's only tested

- What the page shows. Tests read back its text, and the words and figures that are painted on the
  canvas, with the card that each lies on. They get those as they're handed to the pen
  (picture/reader.stet). A fault in the scenery could go unnoticed.
- That each figure on the canvas can be read. On every day of 24 crossings, six of them with planks,
  the pixels round each one are compared as it's painted and when the frame is done. That's wide and
  upright, in one font, with the sledge at rest. Falling snow, a moving team and a tip may pass over a
  figure.
- That the sledge and Haul are in sight together, that the three tools fit, and that the controls'
  figures stand clear, at some dozens of window sizes. Those tests have reduced motion, so none sees
  the page scroll smoothly.
- That in windows down to 320 by 200 each card can be seen whole and picked, and the controls and
  dialogs used, by scrolling only up and down. That's at eleven sizes.
- That looking at a tip never changes the game, and that a finger's tip is the mouse's, whole and clear
  of its card. The finger is Chromium's own imitation, and no real phone has been tried.
- That with high contrast (forced colors), light or dark, the words round the river, in the dialogs and
  at the ending can be read, that what's chosen or has the focus stands out, and that no line crosses a
  tag. test/high_contrast.mjs measures the pixels, in Chromium's two built-in themes.
- Which sounds are asked for, and that muting asks for silence. No test hears what the browser then
  plays, and nobody has listened to it.
- Neighboring cards are alike. Every river has a way over that is at least 14 thick, which is checked
  on every deal. That the check asks for the thick cards to join up is only tested, and so is that
  dealing comes to an end.
- The odds. The dice's are checked against a count of every roll. "Risk" is an estimate, which is
  checked against hundreds of played crossings with the church bell. It runs a little high for that
  and the chapel bell, and a little low for the great bell.
- That the page replays a crossing's moves in order with the right dice, as it does after every move
  and reload. Whole crossings are played beside a plain model of the rules, with planks and without.
- Saving, links, two tabs at once and the keyboard.

## Where the brief was silent

- The sledge only goes forward, and shifts by at most one lane with each stretch. It may start in
  any lane.
- Horses cost nothing but their weight. A roll that's too low to move still uses up the day, and
  strains the ice again.
- A river's number fixes its dice as well as its cards, so reloading can't roll again.
- The team and the flags are saved with the crossing, and every tab shares them. A tab that has missed
  another's moves catches up at its next move, choice or deal, which it doesn't carry out.
- A card stands out for planks only if picking it would plank it, so none does with under 2 coins.
  The ending's table has a row for each card that the sledge was on, and other planks are only in the
  picture.
- The river turns upright in a narrow or a short window, and in a short one the controls go beside it.
  Under 540 wide and 360 high, as when zoomed far in, they go after it, and the top bar scrolls away
  too. The page scrolls to the sledge when Haul is pressed, and follows it.
- With high contrast, the chosen team, tool and bell are filled with the theme's highlight. The river
  keeps its own colors, and the card that has the keyboard's focus gets a thick pink ring.

## The code

It's in site/src, with each file's tests beside it.

| Where | What |
|-|-|
| rules/ | The deal, the ice, the chart, the game and the saved logbook. Start with game.stet |
| advice/ | The ferryman: his guess at each card, his route and his odds |
| picture/ | Painting the canvas |
| dealer.stet | The saved crossing, and the page's only way to pick a river or make a move |
| play.stet | The page's state, and what the player can do |
| The rest | The views, their words and the sounds |

The page uses Stet's look, icons, dialogs, toasts, tooltips, shortcuts and data table. It leaves out
extra/zoomable, since the river turns upright on a phone and needs no zooming, and widgets/tabs,
since the three tools change what a click does and have no panels. The message about a lost save isn't
a toast, which would lie over Haul for as long as it stayed. A finger's tip is in a floating panel of its
own, since the tooltips show nothing to a finger.
