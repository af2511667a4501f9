# Reviews

## 2027-01-08, of fa86826

**No bug found.**

### What I tried

All but the last was done on the built page, in Chromium.

- About 1,900 random steps in all three worlds, by mouse at 1280 by 850 and by touch at 390 by 800: turns,
  Undo, previews, looking back, trials, As before and reloads. The board, moves, warnings, gauges and saved
  match always agreed with a model that I wrote apart from the code, so the proved rules held on the page.
- As before through six whole matches of 50 turns. Each gave its original again, with the timeline in sight.
- Double presses on the buttons of trials and dialogs, in five sizes of window, and Enter held down.
- A whole match as Rust against Fierce, from two tabs. A tab that was frozen, and one that was left and
  came back by the browser's Back, both caught up by themselves.
- Storage that's full or blocked, and saves with an illegal turn, too many turns or an unknown world.
- A hint among 171 plays took 0.5 seconds, or 4.2 with a silent worker and a processor six times slower.
- 180 matches of the opponent against itself. In an age's last round, Keen and Fierce never made a play
  that could lose the match by the end of that round if a safe one was there. I didn't set up a full or
  cut-off refuge, which README.md gives as a limit.

### For the owner to decide

README.md allows each of these, or is silent on it. I saw them all, and the worst is first.

1. **Play again at a trial's ending drops a finished original, with no warning.** On Tethys with a friend,
   hatch a smaller child from f1 on g2, and wait 19 times. Try from turn 0, press As before 20 times, and
   then Play again and Begin. Both lines are gone, and the dialog never mentions the original, though Keep
   this line asks before the same loss. Should it warn whenever there's an original?
2. **One press drops a whole trial for good.** In a trial of 40 turns, Back to the original drops them all,
   and so do First and Try from here. Neither asks, and nothing brings the turns back.
3. **A preview can foretell a death after the match would have been won.** In the match of 1, pick the
   Impact and g2 after the first turn. It says "Drowns as the Impact ends, as things stand.", and both
   herds eat 0. If both sides do wait, Indigo wins at turn 20, with g2 alive.
4. **Enter twice on New match replaces the match in progress.** The warning shows, but the second Enter
   begins the match from the list of worlds, without a visit to Begin. Enter twice on Keep this line cancels.
5. **A killed browser loses its last turns.** Six turns, played a second before the kill, were all gone.
6. **The version before trials (7ece598) drops the original** at its next turn. The old text stays in the
   browser's storage as "match.replaced", but the page doesn't offer it back.
7. **Two sizes of window are cramped.** At 320 wide with touch, Keep this line runs 18 pixels off the
   screen. At 768 by 1024, the board's letters and numbers are under 7 pixels.
