# Reviews

## 2027-01-08, at ea25dfc

**No bug found.**

### What I tried

- The built page in Chromium, with real key, mouse and touch input. At a question: held and rolled keys,
  Tab, a click outside, an open menu or tooltip, and double clicks and taps on it and on its answers.
- Two tabs, with a question open while the other ends the day, spends the queen or starts a season. Also a
  frozen tab, Back to an open question, and storage that's full, blocked, cleared or overwritten.
- Four whole seasons of random keys, covering all three rules and the smallest and largest seeds. Every no
  left the save alone, and a reload gave the same harvest.
- The proved rules, in 900 seasons with no keeper or a random one: each warning beside what the deed then
  did, the moan, no brood without a queen, and the warnings before a swarm. All held.

### For the owner to decide

Each was seen in the page. Season 5 is under the newest rules, with nothing done but what's said.

1. **Should a stale yes count for "Skip to the harvest" and "Start again"?** On day 20, choose "Skip to
   the harvest" and leave its question open. In another tab, start a new season and play a day. "Leave
   them to it" in the first tab then ends the *new* season, for good. A stale "Start again" wipes it in
   the same way. The ticket rules this out only for the jar and the queen.
2. **Should "Give the queen" ask at a colony that will die that night?** In season 5 on day 19, Alder has
   56 workers and no food. Q spends her with no question, and next morning "The last of Alder's bees have
   starved." The ticket asks only where she'd be killed, but also says that she's never wasted without a
   yes. In 300 seasons with no keeper, a hive was in this state 115 times.
3. **Should it ask at dead cells?** In season 5 on day 14, Q at Alder asks "Alder might kill her", and
   after a yes Alder accepts her. The ticket says that this is done at once. README.md's question for the
   owner gives the reason, and is still open.
4. **May Feed's question tell of food for free?** F at Bramble on day 1 shows that it has five days of
   food, even after the day's one knock. The ticket asks for just this.
5. **May a small queenless colony's heat go unheard?** In season 41 on day 18, Alder's caption is "faint
   whimpers, clear ticking, faint moan", though a look inside says that it was too hot. README.md names
   this gap.
6. **Has a day ended during the 0.7 seconds of dusk?** Only the tab that ended it thinks so. A yes in
   another tab within that time still spends the jar, on the day that was asked about, and a reload
   within it brings the day back.

### What's called proved

In a scratch copy, each of these slips left every claim proved. The tests caught the first four, and I
didn't run them on the last. README.md now says that these parts are only tested.

- A yes to feeding Bramble gives the queen to Alder.
- The check after a yes compares the save with itself, so it always passes.
- The code that saves a move writes a feed in place of a move of the parasol.
- The night of a loss makes a hive hotter if its cells are dead, which would give them away.
- A feed adds just one meal.

## 2027-01-08, at 9861ea5

**No bug found.** The review above went into the questions, so this one looked elsewhere.

### What I tried

All but the last were in the built page, in Chromium.

- **The sound, on every screen.** Three seasons of random clicks, about 3,800 in all, with the real speaker
  watched. A hum played just when a disc was turning, and a roar just while it was being counted. The 85
  mornings that were heard live matched their recordings, and no sealed truth showed. A hidden tab is silent.
- **Old saves.** I built three earlier pages (29e262a, 366b4c0 and 50215cd), and gave each 60 random saves.
  Today's page gave the same harvest, figure for bees left alone and table for all 180.
- **The other controls.** Enter and Space held on "End the day", and double clicks and taps where one button
  takes another's place. Keys at an open hive, with Caps Lock, Ctrl, Alt or Meta, and on other layouts.
- **The other screens.** Forty rounds of the ear test, "Play day by day", sorting the harvest, widths from 320
  to 1366 pixels, and light and high-contrast themes. Also broken preferences, and a save of 3,000 moves.
- **The advice,** in 9,000 simulated seasons under nine kinds of keeper. A box given at ticking with no toots
  or moan always ended the swarm cells, and no bee starved without whimpers that morning.

Nothing was tried by ear, with a screen reader, or outside Chromium.

### For the owner to decide

The six questions above are still open. These are new, and each was seen in the page. Seasons are under the
newest rules, with nothing done but what's said.

1. **Should cutting out living emergency cells ask first, or move?** On a phone of 390 by 844, scrolled to the
   bottom, "Cut out the queen cells" opens right under the top of "Look inside". A quick double tap is
   dropped, but a second tap 0.6 seconds later cuts them. In season 5 on day 3, that dooms Clover unless it
   gets the spare, and the harvest is 3 jars, against 12 left alone. The ticket says that no other deed asks.
2. **Should the field guide say "leave them be" at toots with a moan?** In season 6 on day 20, Bramble has
   "clear toots, faint whimpers, clear ticking, faint moan". Left alone, it starves that night, and if fed it
   has a queen next morning. Its whimpers are faint only because it's small, though a knock does take five
   seconds. With no keeper, a tooting, queenless colony died that night in 63 of 1,000 seasons.
3. **May the first loss give away the second's cells?** README.md says that until toots are due, nothing but a
   look or the spare queen tells living cells from dead. But the field guide says that just one loss has dead
   cells, so in season 5, Clover's toots on day 7 tell that Alder's will be dead on day 14. An earlier ticket
   asked for both. It bears on README.md's open question: on day 14, "Alder might kill her" guards a secret
   that the player can already know.
4. **Is it a listen if another tab ended the day?** In season 5 on day 9, listen to Bramble, and end the day in
   another tab. The first tab plays Bramble's day 10. End that day there, and its recording says "You didn't
   visit."
5. **May a knock clip at full volume?** In season 5 on day 10, a knock at Bramble with the volume at 100 peaks
   at 1.2 times full scale, and 113 samples go over. None did at the usual 85, at the six hives and days tried.
6. **Do these two flaws in the look matter?** At 390 pixels wide, a deed's message covers Volume and Season
   for its three seconds. In a high-contrast theme, the timeline's bars and the roll call's color key vanish.
