# From Claws to Feathers

This is a capture game for one player against the page, or for two friends on one screen. Each side
begins with three heavy dinosaurs. A calendar of five ages floods the lowlands, brings frost and tightens
the food, so you have to hatch altered descendants that can survive it, and trade weight for flight.

**The side with more survivors wins.** A match ends after the last age, or as soon as a side dies out, and
equal herds draw. Both family trees then grow on the screen, as changing silhouettes.

## Start it, and play five turns

The game is a page of HTML and SVG, written in Stet. You need Stet, and Node 22.15 or later. Run this in
the project's folder, and open http://127.0.0.1:8080.

    stet run

Press **New match**, choose **A friend**, and press **Begin**. The squares are named as in chess, and Indigo
is at the bottom. Then take these turns.

1. Indigo hatches a runner. Pick the animal on d1, then **Longer stride** on its card, and then the egg on d2.
2. Rust hatches a smaller child. Pick d7, then **Smaller**, and then the egg on d6.
3. Indigo's child runs two squares. Pick d2, and then the mark on d4.
4. Rust misses the danger. Press **Wait**.
5. Indigo takes the smaller animal. Pick d4, and then d6.

The line above the board now says "Rust to play. Pick one of your animals." Indigo has "4 alive" and Rust
has "3 alive". The field notes give the newest turn first:

    Indigo Brute took a Prowler on d6.
    Rust waited.
    Indigo Brute went from d2 to d4.
    Rust Prowler hatched on d6: smaller.
    Indigo Brute hatched on d2: longer stride.
    The match began.

## The rules of the game

- Each side begins with three founders of size 4 and stride 1, with scales. Indigo goes first. A side has
  five turns in each age, and on a turn it moves, hatches or waits.
- **Moves follow from traits alone.** An animal goes straight or diagonally as far as its stride, and
  takes a smaller enemy by landing on it. Wings add a square. A glider crosses water. A flier also
  crosses animals, and can rest on water.
- **A child differs from its parent by exactly one step** of size (1 to 5), stride (1 to 3) or plumage
  (scales, feathers, gliding, flight). Each step of plumage lowers the greatest size by one. A nest is a
  dry, empty square beside the parent, and a side has three eggs in each age.
- **Extinctions follow the posted calendar.** As an age ends, its flood drowns all but fliers, its frost
  kills the scaly, and animals over its size limit starve. The rest eat their size. If a herd is short
  of food, its biggest starve, the oldest first.
- **The opponent judges a lineage against the coming ages.** It searches moves and hatchings in one
  tree. It scores a herd by who would outlast each remaining age, and by how many generations it is from
  a body that suits each.

The brief in SPEC.md doesn't mention the limit on eggs, waiting or the frost. The limit keeps a match from
being a race to hatch on every turn.

## Using the page

### Taking a turn

Pick one of your animals, and then a marked square. Or pick one of its possible children, and then an
egg on the board. On a keyboard, the arrows move round the board, Enter picks, and Escape puts down.

Hint sets up a play for you to make. Undo takes back your last turn and any reply, and is disabled until
you've taken a turn.

### A new match

There are three worlds, and three strengths of opponent, of which Gentle is the default. Against the page,
you play Indigo or Rust, and the board is the same way up for both. New match starts from the side that
you last played against the page, which is Indigo at first.

If a person has taken a turn and the match isn't over, New match warns that it replaces that match. In a
trial, finished or not, it warns instead that it drops the trial and its original. While there's a
warning, only pressing Begin itself begins a match. Otherwise, Enter on any card does too.

### The page's turns

You play only your own side, and the page takes exactly one turn whenever it's the other's. It searches
in a worker, which it has to download. If that fails, or there's no answer in two seconds, the page makes
the same search by itself, and drops any late answer. So a reply or a hint comes within five seconds.

### Seeing what's coming

Pick an age on the calendar to see who would survive it, if both sides waited until it ended. A possible
child's card says how it would die on the same terms, supposing that it kept clear of the floods. If it
would live, the card says "Fits every age" for a flier, and "Fits on high ground" for any other.

A herd's gauge counts only the animals that would come to the shown age's food, again if both sides
waited. It leaves out those that an earlier age kills, and those that this one drowns, freezes or finds
over its size limit. It's red just when the rest eat more than there is.

As an age ends, a title card gives its toll for four seconds, or until a person takes the next turn.

### The family trees

At 1280 by 850, both trees open whole. In a smaller window they scroll and don't shrink, so none of their
labels' type is under 10 pixels. The mouse, Tab or a tap shows an animal's traits and fate, one animal at
a time. A tap's words stay until the next touch or click, until the mouse or Tab comes to an animal, or
until the trees close.

### Looking back

Turn N is exactly the position that the match had after N turns, with any extinction that the last set
off. The timeline charts each side's living animals at every turn. First, Back, Forward and Latest move
along it, and so does picking a place on the chart or a field note. On the chart, the arrows, Home and End
work too. The ending's Look back shows turn 0.

- Looking back never changes a match. The match goes on meanwhile, and your view stays put.
- An earlier turn shows the board, calendar, previews, herds and trees as they were. The chart and the
  notes keep the whole match. You can pick an animal, but can't move, hatch, wait or Undo.
- Where a person was to play, Hint gives what it would have given then. Leaving the turn drops it, and
  puts down the animal.
- Moving along the timeline never brings up a title card or the ending. So an age or a match that ends
  while you're looking back gets neither, and Family trees at the last turn opens the ending.
- Scrolling never changes the shown turn, or anything else. A finger picks a turn on the chart by a tap or
  a sideways drag. One that swipes up or down, is one of two, or lands to stop a coasting page picks nothing.

### Trials

Try from here sets the match aside as the original, and play goes on from the shown turn as a trial. It
has the same world, opponent and side, and is a match like any other. Undo may go back past its start.

- Nothing that's played or undone in a trial changes its original.
- Trying again cuts the trial, and keeps the same original.
- Back to the original drops the trial, and shows the original at the turn from which it was first tried.
- Keep this line asks, and then drops the original.

### As before

In a trial of N turns, As before repeats the turn that followed turn N in the original. That's then a turn
like any other, and it puts down a picked animal and drops any hint. With a friend, it serves either side,
and pressing it for every turn from turn 0 gives the original match again.

- It goes by squares. The animal on the square where a move began goes to where it ended, and takes any
  prey there. The animal on a parent's square hatches a child with the same traits on the same nest, by
  whichever step leads to that child. A wait is a wait.
- **It never bends the rules of the game.** It's disabled if the animal that's there now can't make that
  move, if that child isn't exactly one step from it, or if the nest is taken. It's also disabled when
  you're looking back, on the page's turn, once the trial is over, if the original has no such turn, or if
  you have no animal on that square or no egg.
- Whenever a person can take a turn and the original has that turn, its field note shows after
  "Originally:", even if it can't be repeated. An age's toll is left out.
- One press takes one turn at most, and never the page's. Holding a key down is one press. After the
  page's reply, the keyboard is on the button again, unless you've moved on or it's disabled.

### Saving, and several tabs

The browser keeps your match, with your side and any trial's original, and its tabs share it. A match that
was saved without a side has you as Indigo. Every saved match replays to the same board as before.

- The shown turn belongs to one tab, and a reload shows the latest.
- A tab that's looking back returns to the latest if another tab removes or replaces a turn up to the
  shown one, or begins a new match. If that tab cuts the match to just the shown turn, you're at the
  latest, and follow the match from there.
- Keep this line's question is withdrawn if another tab takes back any of the trial's turns, or ends the
  trial.
- **A tab falls behind** if it misses what another has saved. Then its next turn, Undo, As before, Try from
  here, Back to the original or Keep this line only brings it up to date. New match does so as its dialog
  opens.

### Seeing it clearly

The animals are drawn over the board's marks, so no ring hides a size. With motion reduced, a title card
is still.

With high contrast on (forced colors), in either scheme, all that can be read or told apart in ordinary
colors still can. Words and controls take your colors, and what's present or picked has a thick ring. The
board, the chart, the gauges, the trees and the other pictures keep their own colors.

## Limits

- Stet's pages are experimental, and this one has been tried only in Chromium.
- Rust has the last turn, and wins about twice as often when Fierce plays itself.
- The opponent judges an escape from a flood by distance alone, so it can count on a refuge that's full
  or cut off. It follows only the plays that look best, so it can miss the best one.
- A preview and its gauges run the calendar as far as the age that you pick, even if a side would die
  out and end the match before then.
- Against the page, Wait loses the keyboard's focus, so Enter does nothing after the reply.
- With a friend, a double click on Wait spends both sides' turns. Undo takes the second back.
- In a window under about 830 pixels high, the board keeps its size, so the timeline may need a scroll.
  On a phone, an animal that's picked in play puts its card between the board and the timeline.
- In a trial, a board under 576 pixels wide has As before and its note on a row of their own, which moves
  the board and the timeline down by that row.
- Two sizes of window are cramped. At 320 wide with touch, Keep this line runs 18 pixels off the screen.
  At 768 by 1024, the board's letters and numbers are under 7 pixels.
- An earlier version of the page doesn't know of trials. It would open a trial as the match, and drop the
  original at its next save.
- A browser that's killed can lose the last minute's turns.

## What's proved, and what's only tested

Run these in the project's folder. Some of the tests need Chromium.

    stet prove              # proves the claims, in about a minute
    stet test               # runs the tests, in a few minutes
    stet test --scripts     # runs them, and then the test of high contrast

The test of high contrast is a script that measures the built page. This runs it alone.

    stet build
    SITE=site/tmp/site test/high_contrast.mjs

### What's proved

The proofs are about the game's rules and a match's list of turns. They take each map and each age's terms
as given. **The page around them is only tested:** what it shows, what each button asks of the rules, and
saving and loading. The one exception is the last item below.

- **Descent.** Each side begins with three founders. In every match, each other animal is exactly one
  trait step from the animal that hatched it, in the way that was chosen, and keeps the body and side
  that it was born with. Every body that's one step from a parent's is a possible child.
- **Moves.** A move is allowed just when it's straight or diagonal, is within the stride and wings, ends
  on land or is a flier's, and ends on an empty square or a smaller enemy, with nothing in the way.
  Water, including flooded land, is in a walker's way, and an animal is in the way of all but a flier.
  So two animals with the same traits, side and square have the same moves.
- **Hatching.** It's allowed just when the side has an egg, the child is possible, and the nest is dry,
  empty and beside the parent. It costs that side one egg, and each age begins with three a side.
- **Turns.** Indigo goes first, the sides take turns, and each plays only its own animals. A move shifts
  one animal and removes its prey, a hatching adds one child, and a wait leaves the board alone. No two
  animals ever share a square, and only fliers are ever on water.
- **The calendar** and the map never change. The calendar strikes after every tenth turn, with that age's
  terms, and at no other time. Exactly the non-fliers on flooded ground drown, and in a frost exactly the
  remaining scaly animals freeze. The age's recorded toll names just those that it killed, and the causes.
- **Famine.** No survivor is over the age's size limit, and each side's survivors fit its food. An animal
  within the size limit starves only if the survivors leave too little for it. None starves while a
  bigger one of its herd survives, or an older one of its size.
- **The gauge.** A herd needs more than an age's food just when one of its animals within the size limit
  would starve in that age. It's counted on the board that the age would strike, if both sides waited and
  the match lasted until then. The exact figure, a preview's marks and a child's card are only tested.
- **The end.** A match is over just when 50 turns have been taken or a side has died out. The winner is
  the side with more than half of the living animals.
- **The opponent.** A reply or a hint is always an allowed play or a wait. The list that it picks from has
  every allowed move and hatching. That it weighs them all, or ever does more than wait, is only tested.
- **Undo** finds the latest turn that a person took, if there is one. Taking it back is only tested.
- **Replaying** a match plays its turns in order, never panics, and stops early only at a turn that isn't
  allowed.
- **Turn N.** Replaying a match's first N turns gives the position that it had after N turns. The chart's
  counts are those of the board at each turn.
- **Two tabs.** Their matches count as the same up to a turn just when they have the same world, opponent,
  side and random seed, and the same turns that far. What a tab then does with its view is only tested.
- **Trials.** A trial begins with the turns up to the one that's tried, and the same world, opponent and
  side. After any turns, Undos and further tries, dropping it gives exactly the original, and the turn
  that was first tried. Keeping it keeps its turns.
- **As before** adds one turn to a trial, never the page's, and leaves the original alone. That turn is
  allowed, and has the same squares as the original's, and any child has the same traits. It finds that
  turn whenever a person could take it by hand. With a friend, using it for every turn from turn 0 gives
  the original again.
- **Keep this line** drops the original only after a yes. New match drops it too, without that question.
  That no other button drops it is only tested.

### What's only tested

**The worlds.** The tests check these things:

- A map is read rightly, and so is the ground on a square. Each map and its founders look the same from
  either side, and no age is milder than the one before.
- Each world keeps to its posted calendar. One match in each is refereed from the words on the page, and
  every age's warnings and deaths have to agree.
- Previews, gauges and children's cards agree with what happens when a match is waited out, from each age
  of each world.

**The opponent.** The tests check these things:

- For each of flood, frost, size and food, in each age, it favors the lineage that's nearer to the body
  that's asked for and the animal that would last, until that age has ended. At all three strengths,
  changing only the last age changes its first hatching. Gentle's whims can outweigh a small gain, so a
  distant flood only makes it breed toward flight more often.
- Moves and hatchings compete at every level of its search. Each strength looks as far ahead as the page
  says, and beats the one below in most of twelve matches.
- The strength that was picked is the one that replies, and a hint is Fierce's play.
- A reply or a hint is the usual one, and comes in time, if the search's download is refused or hangs. The
  tests fake that download.

**The page.** The tests check these things:

- The five turns above go as they're shown.
- The player and the page keep to their own turns, on either side and from two tabs. Two tabs that play,
  look back and try lines follow a plain model, and one that has fallen behind keeps to its rule.
- Two matches that earlier versions saved open on the same boards.
- An earlier turn looks as it did and gives the same hint. Looking back changes nothing, and brings up no
  title card or ending.
- The timeline works by keys, pointer and touch, and is in sight with the board at 1280 by 850 and
  390 by 800. The same goes for As before and the original's note.
- No swipe, pinch or turn of the wheel changes what the page shows. Touch is emulated, and hasn't been
  tried on a real phone. A touch that stops a coasting page was only tried by hand.
- New match warns in every trial, and no other control begins a match while it warns.
- One press of As before takes one turn at most, it's off while looking back, and the words after
  "Originally:" are the original's.
- A square is marked red just when some reply could take the animal there, once any extinction has had its
  turn.
- The board's buttons lie on its squares, and a prey's size is drawn over its ring. That test goes by the
  order of drawing, and not by pixels.
- Trees of four shapes in each world open whole, with nothing overlapping or too small to read. Tab and a
  tap show each animal's words, one at a time, and a tap's are whole on the screen.
- High contrast hides nothing. The script measures the words, shapes, states and focus rings of fourteen
  scenes in Chromium's two emulated schemes, against the same in ordinary colors.

All else that the page shows and does is only tested too, including the field notes, Undo and saving.

### What's checked as it runs

- A saved match is checked as it's read, and a new one begins if it can't be read.
- The search panics if it's asked about a match that's over. The page doesn't ask then.

## The code

It's all under site/src, apart from the script in test/. `stet run --watch` serves each edit as you make
it, and `stet release` writes the site to site/dist.

| Where | What it has |
|-|-|
| rules/ | The game, and nearly all of the claims |
| opponent/ | The search, and how it judges a position |
| record | A match as it's saved, with any trial's original, and what As before makes of it |
| bookmark | A turn that a tab keeps in mind, and whether the match still has it |
| searcher | The worker that the search runs in, and what's done if that fails |
| words | What the page calls things, and how it tells of a turn or an age's toll |
| art/ | The board's measures, and the geometry of silhouettes, coasts and family trees |
| state/latest | The whole match, and its saving for several tabs |
| state/shown | The match as far as the turn that this tab shows |
| state/reply | The page's own turns |
| state/trial | Trials, As before, and Keep this line's question |
| state/selection | The picked animal, its child and the hint |
| state/controls | The player's turns and Undo, and all else that puts an animal down |
| state/forecast | The age that the page is warning about |
| state/popup | Which dialog is open, and when the ending opens |
| app, views/ | The markup, with each view's style sheet beside it |
| helpers.tests, rules/helpers.tests | The tools that the tests share |
| two_tabs.tests | The tests of tabs that share a match, and their model |

Any other test is in the .tests file beside what it checks.

The page uses Stet's look, icons, dialogs and tooltips. The tooltips don't answer a finger, so
views/tree_tips shows a tap's words in widgets/floating. It leaves out these parts:

- extra/tree_view draws rows that fold, where the family trees are pictures. They fit their dialog or
  scroll in it, at a size that can be read, so they aren't in extra/zoomable either.
- extra/undo keeps copies of a value. A match is saved as its list of turns, so Undo shortens that list,
  which also works after a reload. The timeline replays part of the same list.
- widgets/range_slider has two thumbs. The chart needs one, so it uses the browser's own slider.
- widgets/toasts would announce the end of an age in a corner. That news belongs on the board, and the
  field notes already read it out.
- widgets/shortcuts is for a list of commands, and the only keys here are the board's and the slider's.
