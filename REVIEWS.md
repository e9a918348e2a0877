# Reviews

## 2027-01-08, at ea25dfc

**No bug found.**

### What I tried

- The built page in Chromium, with real key, mouse and touch input. At a question: held and rolled keys,
  Tab, a click outside, an open menu or tooltip, and double clicks and taps on it and on its answers.
- Two tabs, with a question open while the other ends the day, spends the queen or starts a season. Also a
  frozen tab, Back to an open question, and storage that's full, blocked, cleared or overwritten.
- Four whole seasons of random keys, covering all three rules and the smallest and largest seeds. Every no
  left the save alone, and a reload gave the same harvest.
- The proved rules, in 900 seasons with no keeper or a random one: each warning beside what the deed then
  did, the moan, no brood without a queen, and the warnings before a swarm. All held.

### For the owner to decide

Each was seen in the page. Season 5 is under the newest rules, with nothing done but what's said.

1. **Should a stale yes count for "Skip to the harvest" and "Start again"?** On day 20, choose "Skip to
   the harvest" and leave its question open. In another tab, start a new season and play a day. "Leave
   them to it" in the first tab then ends the *new* season, for good. A stale "Start again" wipes it in
   the same way. The ticket rules this out only for the jar and the queen.
2. **Should "Give the queen" ask at a colony that will die that night?** In season 5 on day 19, Alder has
   56 workers and no food. Q spends her with no question, and next morning "The last of Alder's bees have
   starved." The ticket asks only where she'd be killed, but also says that she's never wasted without a
   yes. In 300 seasons with no keeper, a hive was in this state 115 times.
3. **Should it ask at dead cells?** In season 5 on day 14, Q at Alder asks "Alder might kill her", and
   after a yes Alder accepts her. The ticket says that this is done at once. README.md's question for the
   owner gives the reason, and is still open.
4. **May Feed's question tell of food for free?** F at Bramble on day 1 shows that it has five days of
   food, even after the day's one knock. The ticket asks for just this.
5. **May a small queenless colony's heat go unheard?** In season 41 on day 18, Alder's caption is "faint
   whimpers, clear ticking, faint moan", though a look inside says that it was too hot. README.md names
   this gap.
6. **Has a day ended during the 0.7 seconds of dusk?** Only the tab that ended it thinks so. A yes in
   another tab within that time still spends the jar, on the day that was asked about, and a reload
   within it brings the day back.

### What's called proved

In a scratch copy, each of these slips left every claim proved. The tests caught the first four, and I
didn't run them on the last. README.md now says that these parts are only tested.

- A yes to feeding Bramble gives the queen to Alder.
- The check after a yes compares the save with itself, so it always passes.
- The code that saves a move writes a feed in place of a move of the parasol.
- The night of a loss makes a hive hotter if its cells are dead, which would give them away.
- A feed adds just one meal.
