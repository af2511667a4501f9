# Reviews

## 2027-01-08, a second review, of 68e7024

**Two small bugs, both in the page.** Neither loses a turn, and I found none in the rules.

### Bugs

1. **On a phone, scrolling the page from the chart jumps to an earlier turn, and can cancel the ending.**
   - Input: at 390 by 800 with touch, begin Pangaea with a friend, and wait 8 times. Put a finger on the
     chart, 117 pixels across and 676 down, and swipe straight up, as you would to reach the field notes.
   - Right answer: the page scrolls and stays at turn 8, as it does for a swipe that starts on the board.
     README.md has the turn change on "picking a place on the chart", and a scroll picks nothing.
   - What it did: it scrolled, and said "Looking back: turn 2 of 8." Such a swipe also drops a hint and
     the picked animal. Wait 20 times and swipe at once, and the ending never opens, even after Latest.
     Family trees still opens it by hand.
2. **With high contrast on, the calendar's present age, the red marks and New match's choices don't show.**
   - Input: at 1280 by 850, with Chromium emulating `forced-colors: active` in the light scheme, choose
     Tethys and a friend, and begin. Then on Pangaea with a friend, move d1 to d2, d7 to d6, d2 to d3 and
     d6 to d5. Hatch a smaller child from d3 on c3, wait, and pick c3.
   - Right answer: each age's terms can be read, since SPEC.md asks for "a visible calendar". The picked
     world and opponent stand out, and so do c4 and d4, where d5 could take the child.
   - What it did: New match marked none of its cards as picked. The present age's terms were white on
     white, and a previewed age's were white on pale gray. The board's letters and numbers were all but
     invisible. All seven of c3's moves had the same white dot, though its card said "A red mark is in
     reach of a bigger enemy." In the dark scheme, the calendar and the letters can be read.

### What I tried

I looked where the review below didn't. All but the last was done on the built page, in Chromium. Touch
was emulated, and not on a real phone.

- The family trees of 300 random matches, in three sizes of window, against a model of my own. Every
  parent, age, body, fate and verdict was right. No label was cut off or covered, no branch ran under
  another animal, and at 1280 by 850 they all opened whole.
- 475 random jumps, turns, Undos and tries, most with a preview left open. After each, the tab matched a
  fresh one at the same turn, except once where the ending had rightly opened. The red marks and about
  1,900 children's cards agreed with the model.
- The search's real download, which the tests only fake: 404, 500, reset, hung, late, cut short, empty and
  answered with HTML. Each gave the usual hints and replies, in under three seconds.
- Eighteen sizes of window with and without touch, larger type, dark mode, the browser's Back, and Tab
  through the trees. No control was out of reach.
- 990 matches of the opponent against five kinds of player, run natively. The page gave the same reply in
  all 116 positions that I compared. It never passed up an early win that was one play away. Pangaea's
  last refuge was full in 124 matches of Keen or Fierce, which still won 116 of them.

### For the owner to decide

1. **Fierce can throw away a match in its last four turns,** though New match says that it "Looks four
   turns ahead". In 6 of 69 close endings, another play would have forced a better result: a draw for a
   loss four times, and a win for a draw twice. Hints use the same search. README.md allows this.
2. **A finger can't read an animal's traits in the trees.** Neither a tap nor a long press brings up the
   tooltip that a mouse or Tab does.
3. **Wait loses the keyboard's focus against the page,** so Enter does nothing after the reply. As before
   gets its focus back. Should Wait too?
4. **With a friend, a double click on Wait spends both sides' turns.** Undo takes the second back.

## 2027-01-08, of fa86826

**No bug found.**

### What I tried

All but the last was done on the built page, in Chromium.

- About 1,900 random steps in all three worlds, by mouse at 1280 by 850 and by touch at 390 by 800: turns,
  Undo, previews, looking back, trials, As before and reloads. The board, moves, warnings, gauges and saved
  match always agreed with a model that I wrote apart from the code, so the proved rules held on the page.
- As before through six whole matches of 50 turns. Each gave its original again, with the timeline in sight.
- Double presses on the buttons of trials and dialogs, in five sizes of window, and Enter held down.
- A whole match as Rust against Fierce, from two tabs. A tab that was frozen, and one that was left and
  came back by the browser's Back, both caught up by themselves.
- Storage that's full or blocked, and saves with an illegal turn, too many turns or an unknown world.
- A hint among 171 plays took 0.5 seconds, or 4.2 with a silent worker and a processor six times slower.
- 180 matches of the opponent against itself. In an age's last round, Keen and Fierce never made a play
  that could lose the match by the end of that round if a safe one was there. I didn't set up a full or
  cut-off refuge, which README.md gives as a limit.

### For the owner to decide

README.md allows each of these, or is silent on it. I saw them all, and the worst is first.

1. **Play again at a trial's ending drops a finished original, with no warning.** On Tethys with a friend,
   hatch a smaller child from f1 on g2, and wait 19 times. Try from turn 0, press As before 20 times, and
   then Play again and Begin. Both lines are gone, and the dialog never mentions the original, though Keep
   this line asks before the same loss. Should it warn whenever there's an original?
2. **One press drops a whole trial for good.** In a trial of 40 turns, Back to the original drops them all,
   and so do First and Try from here. Neither asks, and nothing brings the turns back.
3. **A preview can foretell a death after the match would have been won.** In the match of 1, pick the
   Impact and g2 after the first turn. It says "Drowns as the Impact ends, as things stand.", and both
   herds eat 0. If both sides do wait, Indigo wins at turn 20, with g2 alive.
4. **Enter twice on New match replaces the match in progress.** The warning shows, but the second Enter
   begins the match from the list of worlds, without a visit to Begin. Enter twice on Keep this line cancels.
5. **A killed browser loses its last turns.** Six turns, played a second before the kill, were all gone.
6. **The version before trials (7ece598) drops the original** at its next turn. The old text stays in the
   browser's storage as "match.replaced", but the page doesn't offer it back.
7. **Two sizes of window are cramped.** At 320 wide with touch, Keep this line runs 18 pixels off the
   screen. At 768 by 1024, the board's letters and numbers are under 7 pixels.
