# Reviews

## 2027-01-09, of 3ee0b03

**No bug found.**

### What was tried

All but the last of these were on the built page, in Chromium.

- 672 random crossings with all three bells, about 9,800 steps, beside a model written for this review.
  They had holes, flags, changes of team, reloads, and planks laid and taken up, under the sledge too.
  The coins, days, ranges, cards' words, "in time", every 0% and 100% in a tip or the chosen team's
  risk, the ending's rows and the tally all agreed.
- Two tabs: on a first visit, picking at once, and with a link's question left open. Leaving in the
  middle of a haul and coming back. Sixteen odd links.
- Storage that's full or blocked. The game goes on, and the page says that it couldn't save.
- Double clicks on the buttons that deal, holding Enter on Haul, keys with Ctrl or Alt and in dialogs,
  tips after a change of team, and windows from a small phone's to 1920 by 1080.
- The risk, against 9,000 crossings played by the rules alone. It's near the truth, and leans as
  README.md says.

### For the owner to decide

None of these breaks the spec, but each could hurt a player. The worst is first. Those that name a
river start with nothing saved, the church bell and 3 horses.

1. **A save that can't be read loses the whole tally, without a word.** With one try tallied, plank a
   card and take the planks up. Then load the version from before that could be done (989d526), as
   after a rollback. It shows a new river, and choosing a team saves that. Back on today's version,
   every bell says "Not tried yet". A save that's cut short also opens as a new river with no tally
   and no message. The old text is kept under `logbook.unread`, but the page never offers it. An old
   tab that's merely left open does no harm: it says that it couldn't save.
2. **Laying planks can move the route onto ice that sinks you.** On river 7, hauling at once gets
   safely to C3. Plank F2 first, as in the ticket's case 1, and the route moves to E1 and F2, the risk
   falls from 29% to 24%, and the same roll sinks at E1. That's fair, since E1 is face down. But the
   page says only "You lay planks on F2", and README.md called it proved that planks never sink a haul
   that would have held. That's so only along the same route.
3. **A browser that's killed can forget the latest moves.** On river 7, flag E1 and haul. The bell
   sinks, and the tally says "0 of 1 delivered". Killed three seconds later, the browser reopened on
   day 1 with "Not tried yet", though every card had been seen. Also, when two tabs drilled within
   30 ms of each other, one hole was lost without a word. At 100 ms both were kept.
4. **Planks that hold the sledge up can't be taken up,** which the ticket doesn't mention. On river 7,
   flag and plank F1, and haul with 2 horses. Picking F1 is then refused, even with 1 horse chosen,
   which it would bear. README.md and "How to play" say so.
5. **A typed or linked river may be impossible, and the page doesn't say so.** Of rivers 1 to 1,000,
   the page's own search finds no way over without planks on 13 with the church bell, such as 94, and
   on 75 with the great bell, such as 3. Losing there counts in the tally like any other try.
