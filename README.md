# The Bell on the Ice

This is a luck-pushing game in a web page. A village has six days to haul its new bell over a frozen
river, whose thickness is dealt as face-down cards. Every extra horse adds a die of pulling power,
and more weight on the ice.

## Run it

It's written in Stet, and needs Node 22.15 or later. The page's tests need Chromium.

    stet run --watch      # serves the game at http://127.0.0.1:8080
    stet test --scripts   # runs the tests
    stet prove            # checks the proofs
    stet release          # writes the site to site/dist, to be served at the top of a site

## Play a first day

1. Open <http://127.0.0.1:8080/?river=7>. You have the church bell, 3 horses and 12 coins. The
   golden route along lane C is the ferryman's suggestion.
2. Pick C2, the route's second card. The page says "The drill shows that C2 is 18 thick." You have
   11 coins left.
3. Press "Haul with 3 horses". The dice are 5, 2 and 6, and the page says "You roll 13, enough for 3
   stretches. The sledge spends the night on C3, whose strain is now 2."

You can play with a mouse, a finger or the keyboard. "How to play" lists the keys.

## The rules

**The river** has 12 stretches, each with a card in lanes A to F. Neighboring cards tend to be
alike, and none changes after the deal. Every river has a promised way over that is at least 14
thick. A river's number fixes its cards and its dice, so reloading can't roll again, and a link
shares both. A link gives the church bell unless it names another, as in `/?river=7&bell=great`.

**Hauling takes a day.** You hitch one to five horses, which cost nothing, and each adds a die and 2
to the load. The chapel, church and great bells weigh 4, 6 and 7. Every 4 pips pull the sledge one
stretch, and it can't stop short. It starts in any lane, only goes forward, and shifts by at most
one lane with each stretch. Where it stops it adds 2 strain to the ice, and again whenever a roll is
too low to move it. You win by reaching the far bank within six days.

**Ice breaks exactly when the load exceeds its thickness minus its strain,** whether as the team is
hitched, as it passes or as it stops. It creaks with 2 or less to spare, so crossing a card tells
you a range that its thickness lies in. A card in reach whose thickness is known is marked "holds",
"don't stop" or "breaks" for the chosen team.

**Picking a card** uses one of three tools. It does nothing during a haul or after the ending, and a
refusal costs nothing. You have 12 coins for the whole crossing.

- **Drill** shows the true thickness of any card that's in doubt and that the sledge can get to. A
  hole costs one coin up to 3 stretches ahead, and two beyond that.
- **Steer** plants a flag for the route to pass, or pulls it up, for free.
- **Planks** lays planks, or takes up those that are there. The other tools leave them alone.

**Planks take 3 off the load on their own card,** for 2 coins, and leave its thickness and strain as
they are. Breaking, creaking, ranges and advice all go by the lighter load, but a team's "load", "to
pass" and "to stop" show the full one. Laying or taking them up takes no time, makes no sound and
reveals nothing.

- They go under the sledge, or on a card that it can get to within 3 stretches, even face down.
  While the tool is chosen, the cards that a pick would plank stand out. A refusal gives the first
  reason that applies: the sledge can't get there, it's too far ahead, or you can't pay.
- Taking them up gives the 2 coins back, on any day and with any purse, and the card can be planked
  again. Planks that the sledge can no longer get to are gone for good.
- They stay down if the ice under the sledge would break without them, going by the team that hauled
  it there. That's so just when the card creaked under them last night. If they do come up from
  under the sledge, the full load counts toward the card's worst moment, and it's drawn cracked only
  if you know that it has 2 or less to spare.

**The ferryman** suggests a route for each team, guesses at hidden cards and gives the odds. He uses
only what drilling and crossing have revealed, and the rules that every player is told. So when five
cards of a stretch are known to be under 14, he takes the sixth to be at least 14, though it stays
face down, unmarked and open to drilling. He counts the planks that are down, but never lays any or
counts on more, and his route may leave them.

**A card's tip** gives its chances. With Planks chosen, it also gives them with planks, or says that
a pick would take them up. Rest the mouse on the card, focus it, or hold a finger on it for half a
second. Holding picks nothing, and the tip stays until the next touch or key, which works as usual
even under the tip. There's no tip during a haul, after the ending, or on a card that the sledge
can't get to.

**The ending** turns every card over. Its table shows what each card that the sledge was on had to
spare at its worst moment, under the load that it really bore then. It marks those that have planks
at the end.

**A river that the page picks can be won** with the chosen bell and without planks, though perhaps
not by the ferryman's route. The page picks on a first visit, for "Cross another river" and for a
blank river number. A typed or linked number is always dealt.

**The tally** counts the first try at each river, under its bell. Leaving an unfinished crossing, by
"New crossing" or a link, counts as not delivered once you've made a move, and the page warns you of
that. A move is a hole, a haul or planks, even if they were taken up again. A last haul that's still
being shown counts as it really ended, and the warning doesn't give that away.

**The game is saved in the browser,** with your team and flags, and every tab shares it. A tab that
has missed another's moves catches up at its next move, choice or deal, and doesn't carry that out.

**A save that can't be read** gives way to a new river with the church bell. Its crossing isn't
tallied, and its tally is kept if all of that can be read. The page says what was lost until you
dismiss the message or make a move. The old text stays until the next save, and is then kept under
`logbook.unread`, or `logbook.unread.2` the second time. An open tab finds such a save at its next
move, choice or deal.

**The page fits the window.** In a narrow or short one the river turns upright, and the controls go
over it, beside it or after it, as [site/layouts.css](site/layouts.css) sets out. The page scrolls
to the sledge when you haul, and follows it. With high contrast, the chosen team, tool and bell take
the theme's highlight, the river keeps its colors, and the focused card gets a thick pink ring.

## What's proved

The proofs hold for every river, roll and route, a move at a time. A *chart* is all that the player
can see of the game.

- **Hauling.** The sledge sinks just when the rule says. Otherwise it goes a stretch for every 4
  pips, or to the far bank. Each horse adds a die and 2 to the load, and strain adds up.
- **The cards.** No move changes them, and a saved crossing has those that its number deals. Every
  stretch has one of 14 or more.
- **Clues.** A hole shows just its own card's true thickness, at the stated price, and is refused
  only as the rule says. No range leaves out the truth, and "holds", "don't stop" and "breaks" are
  right. The purse is never overdrawn.
- **Planks.** Laying them and taking them up change the load and the purse as the rules say. Nothing
  else changes, except that the card under the sledge may have a new worst moment. They're refused
  just when and why the rules say, and no hidden card affects the answer. No hole or haul removes
  them. With the same roll and route, they never sink a haul that would have held.
- **Secrecy.** After any move, another river that fits the clues would have given the same chart. A
  haul tells you no more than its sounds do, and the cards turn over only at the end. The compiler
  also stops the ferryman, the picture and the views from dealing a river or trying out a move.
- **The ferryman.** Each team's route starts from the sledge, and passes your flags if any route
  can. It avoids cards that are known to break as that team passes, if any such route does. His
  search finds the route with the lowest total of his scores. His rule about the promised way rules
  out just the thicknesses that would leave a stretch with no card of 14, and so never the truth.
- **The ending.** Each card's worst moment, what it had to spare, its mark for planks and the
  closest call are true to the cards.
- **Picked rivers.** None is picked without passing a check, in which the real game plays a proposed
  way over. That check is made on every pick.
- **The tally.** Finishing a crossing, or leaving one that has a move, adds just its result unless
  that river has one already. No other move, choice or deal changes the results, and each bell
  counts only its own.
- **Saves.** A move or a deal is refused if the saved crossing isn't the one that the tab says it
  was showing, and otherwise every lawful move is recorded. An unreadable save that's still JSON
  with a readable tally gives back just that tally. The loss is always noted, and a move clears the
  note but a deal doesn't.

## What's only tested

- **The page's use of the proved rules** is tested: that it replays a crossing's moves in order with
  the right dice, makes the right move for a pick, hands the ferryman the real chart, shows each
  team its own advice, deals the river that was picked, and says which crossing a tab was showing.
  Whole crossings are played beside a plain model of the game.
- **The numbers** are tested: the bells' weights, the 2 strain, the six days and the 12 coins. So is
  that 300 rivers keep their cards and dice from version to version, and that planks leave the dice
  alone.
- **The deal** checks every river for the promised way over. That the check asks for the thick cards
  to join up is tested, and so is that dealing ends and that neighbors are alike. That the search
  for a winnable river misses no way over is tested on 200 rivers.
- **The ferryman's scores, guesses and odds** are tested, with their use of planks and the promise,
  and so is that your flags can always be joined. The dice's odds are checked against a count of
  every roll, and "risk" against hundreds of played crossings.
- **What the page shows** is read back from its text, and from the words that are handed to the
  canvas. On 24 crossings, the pixels show that each figure is clear, in one font and with the
  sledge at rest. A fault in the scenery could go unnoticed.
- **Layouts** are tested at dozens of window sizes down to 320 by 200, without smooth scrolling.
  High contrast is measured in Chromium's two built-in themes.
- **Storage, links, two tabs, the keyboard and a finger's tips** are tested. So are telling that a
  save can't be read, and finding a tally in text that's no longer JSON.
- **Sounds** are tested only as far as which are asked for, and that muting asks for silence.

## Limits

- Stet's pages are experimental, and the game has been tried only in Chromium. Touch was only
  imitated, and nobody has listened to the sound.
- The ferryman's route isn't proved to be the safest, and laying planks can move it onto cards that
  break. His "risk" runs a little high for the chapel and church bells, and a little low for the
  great bell.
- He makes nothing of the promised way while two cards of a stretch could still be 14, nor of its
  having to join up.
- The page doesn't say when a typed or linked river can't be won.
- The first day's dice share their random numbers with the deal, so A1 is half a point thicker on
  average after a third die of 6 than after a 1. The ferryman doesn't use this, and parting them
  would change the dice in every save and link.
- A stop whose chance is under 0.5% has no tag, though the card's tip and the risk count it.
- Only cards have tips for a finger. A tip, falling snow or a moving team may pass over a figure.
- With the browser's font size at 24, "Planks" and Haul's label can spill out of their boxes.
- At 721 by 601 and 800 by 620, Haul is out of sight as the page opens.
- A browser that's killed may forget the latest moves, and if two tabs save in the same instant, one
  move may be lost.
- A version from before planks can't read a save whose crossing has had any, and one from before
  they could be taken up can't read a crossing in which some were. Neither keeps the tally then, so
  reload any old tab first, and expect a rollback that far to cost those players their tally.

## The code

It's in site/src, with each file's tests beside it.

| Where | What |
|-|-|
| rules/ | The deal, the ice, the chart, the game and the saved logbook. Start with game.stet |
| advice/ | The ferryman's guesses, route and odds |
| picture/ | Painting the canvas |
| board/ | The canvas and the cards' buttons, with their names and tips |
| dealer.stet | The saved crossing, and the page's only way to pick a river or make a move |
| play.stet | The page's state, and what the player can do |
| visits.tests | The page tests' shared helpers, and river 7's cards and dice |
| planks.tests, promise.tests, window_sizes.tests | Page tests that span several files |
| rules/plain_model.tests | The plain model of the whole game |
| The rest | The other views, their words and the sounds |

package.stet says which files may deal a river or try out a move. The scripts in test/ drive
Chromium themselves, to see colors.

The page uses Stet's look, icons, dialogs, toasts, tooltips, shortcuts and data table. It leaves out
extra/zoomable, since an upright river needs no zooming, and widgets/tabs, since the tools have no
panels. The message about a lost save isn't a toast, which would lie over Haul. A finger's tip has a
floating panel of its own, since the tooltips show nothing to a finger.
