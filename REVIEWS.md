# Reviews

## 2027-01-09, of 3ee0b03

**No bug found.**

### What was tried

All but the last of these were on the built page, in Chromium.

- 672 random crossings with all three bells, about 9,800 steps, beside a model written for this review.
  They had holes, flags, changes of team, reloads, and planks laid and taken up, under the sledge too.
  The coins, days, ranges, cards' words, "in time", every 0% and 100% in a tip or the chosen team's
  risk, the ending's rows and the tally all agreed.
- Two tabs: on a first visit, picking at once, and with a link's question left open. Leaving in the
  middle of a haul and coming back. Sixteen odd links.
- Storage that's full or blocked. The game goes on, and the page says that it couldn't save.
- Double clicks on the buttons that deal, holding Enter on Haul, keys with Ctrl or Alt and in dialogs,
  tips after a change of team, and windows from a small phone's to 1920 by 1080.
- The risk, against 9,000 crossings played by the rules alone. It's near the truth, and leans as
  README.md says.

### For the owner to decide

None of these breaks the spec, but each could hurt a player. The worst is first. Those that name a
river start with nothing saved, the church bell and 3 horses.

1. **A save that can't be read loses the whole tally, without a word.** With one try tallied, plank a
   card and take the planks up. Then load the version from before that could be done (989d526), as
   after a rollback. It shows a new river, and choosing a team saves that. Back on today's version,
   every bell says "Not tried yet". A save that's cut short also opens as a new river with no tally
   and no message. The old text is kept under `logbook.unread`, but the page never offers it. An old
   tab that's merely left open does no harm: it says that it couldn't save.
2. **Laying planks can move the route onto ice that sinks you.** On river 7, hauling at once gets
   safely to C3. Plank F2 first, as in the ticket's case 1, and the route moves to E1 and F2, the risk
   falls from 29% to 24%, and the same roll sinks at E1. That's fair, since E1 is face down. But the
   page says only "You lay planks on F2", and README.md called it proved that planks never sink a haul
   that would have held. That's so only along the same route.
3. **A browser that's killed can forget the latest moves.** On river 7, flag E1 and haul. The bell
   sinks, and the tally says "0 of 1 delivered". Killed three seconds later, the browser reopened on
   day 1 with "Not tried yet", though every card had been seen. Also, when two tabs drilled within
   30 ms of each other, one hole was lost without a word. At 100 ms both were kept.
4. **Planks that hold the sledge up can't be taken up,** which the ticket doesn't mention. On river 7,
   flag and plank F1, and haul with 2 horses. Picking F1 is then refused, even with 1 horse chosen,
   which it would bear. README.md and "How to play" say so.
5. **A typed or linked river may be impossible, and the page doesn't say so.** Of rivers 1 to 1,000,
   the page's own search finds no way over without planks on 13 with the church bell, such as 94, and
   on 75 with the great bell, such as 3. Losing there counts in the tally like any other try.

## 2027-01-09, a second look, of 8ccc246

**Two bugs, both in how the page is shown to a player with poor sight.** None was found in the rules,
the coins or the saves. Each case starts with nothing saved, the church bell and 3 horses. Zoom, high
contrast and touch were emulated in Chromium, and not tried on real devices.

### Bugs

1. **Zoomed far in, the controls cover the whole river.**
   - *Input:* open river 7 in a window of 455 by 217, which is what a laptop's 1366 by 650 becomes at
     300% zoom. It's the same at 480 by 237 and 320 by 256, which are 1920 by 950 and 1280 by 1024 at
     400%.
   - *Right:* the river can be seen and its cards picked, if only by scrolling. README.md says that in
     a short window the controls go beside it.
   - *Seen:* the top bar and the controls fill the window wherever it's scrolled to. None of the river
     shows, and none of the 72 cards can be clicked. At 533 by 300, a strip of about 40 pixels shows.
     At 546 by 260, all is well.
2. **With high contrast on, the chosen team can't be read, and the tags are struck through.**
   - *Input:* turn on forced colors (`forced-colors: active`, as with Windows' contrast themes). At
     1366 by 768, open river 7 and haul.
   - *Right:* every word and figure can be read, as it can without them. The owner has asked that each
     figure stand clear (57b8560).
   - *Seen:* in a light theme, the chosen team's "3 horses" and its load of 12 are white on cream, and
     all but invisible. In a dark one, "3 horses" is black on nearly black, and the chosen tool is black
     on dark blue. In both, every card gets a border, which runs through "17+, strain 2" and all four
     stop tags.

### For the owner to decide

1. **The ferryman forgets that there's always a way over 14 thick,** which "How to play" promises. On
   river 296, drill B1 to F1. All five are under 14, so A1 has to bear this team, even stopping. Yet
   it's shown as "13?", its tip says "80% passing, 31% stopping", and the route takes F1, which says
   "don't stop". River 247 does the same with A1 to E1 drilled. His odds are only estimates, and this
   takes several holes in one stretch.
2. **A finger gets no tips.** Neither a tap nor a long press showed one. So on a phone there's no way to
   see a card's chances, with planks or without, or the tip's offer to take planks up.
3. **Large text spills out of the controls.** With the browser's font size at 24, "Planks" runs past
   its box at 1366 by 768 and at 390 by 750. On the latter, so do both ends of "Haul with 3 horses".
   They can still be read.

### What else was tried, and was right

- On the built page: double clicks and taps on the buttons that close a dialog over the cards, a haul
  that ends behind a dialog, sorting the ending's table, tips while playing by keys, Back to a page
  that another tab has overtaken, a frozen tab, and storage that fills up and is then freed.
- Two gaps that README.md names. With smooth scrolling, the sledge stayed in sight through whole
  crossings on three phone sizes. The sound was measured: it plays, doesn't clip, and stops on Mute.
- 150 deals in one tab leaked nothing, and the slowest took 15 ms. With 5,000 moves and 20,000 results
  saved, a hole took 0.2 s.
- By the rules alone: a card's chance of holding the team, on 11,730 charts from 3,000 rivers, was
  within 3 points of the truth in every tenth of the scale, and at both ends. On 60,000 rivers, the
  dice were even, and didn't follow those of the day before.
