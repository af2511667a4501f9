# From Claws to Feathers

A capture game in which dinosaurs hatch altered descendants, and trade weight for flight. A calendar
of five ages floods the lowlands, brings frost and tightens the food. The side with more survivors
wins, and the match ends with both family trees growing as changing silhouettes.

It's a page of HTML and SVG, written in Stet. Stet's pages are experimental, and this one has been
tried only in Chromium.

    stet run --watch    # serves it at http://127.0.0.1:8080, with Node 22.15 or later
    stet test           # some of the tests need Chromium
    stet prove
    stet release        # writes the site to site/dist

## Playing

Pick one of your animals, and then a marked square. Or pick one of its possible children, and then an
egg on the board. Pick an age on the calendar to see who would survive it. On a keyboard, the arrows
move round the board, Enter picks and Escape puts down. There are three worlds, three strengths of
opponent, hints, Undo, and matches for two people on one screen. The browser keeps your match.

## The rules that it keeps

- Each side begins with three founders of size 4 and stride 1, with scales. It has five turns in each
  age, and on a turn it moves, hatches or waits.
- **A child differs from its parent by exactly one step** of size (1 to 5), stride (1 to 3) or plumage
  (scales, feathers, gliding, flight). Each step of plumage lowers the greatest size by one. A nest is a
  dry, empty square beside the parent, and a side has three eggs in each age.
- **Moves follow from traits alone.** An animal goes straight or diagonally as far as its stride, and
  takes a smaller enemy by landing on it. Wings add a square. A glider crosses water. A flier also
  crosses animals, and can rest on water.
- **Extinctions follow the posted calendar.** As an age ends, its flood drowns all but fliers, its frost
  kills the scaly, and animals over its size limit starve. The rest eat their size. If a herd is short
  of food, its biggest starve, the oldest first.
- **The opponent judges a lineage against the coming ages.** It searches moves and hatchings in one
  tree. It scores a herd by who would outlast each remaining age, and by how many generations it is from
  a body that suits each.
- The match ends after the last age, or when a side dies out. Equal herds draw.

The brief doesn't mention the limit on eggs, waiting or the frost. The limit keeps a match from being a
race to hatch on every turn. Rust has the last turn, and wins somewhat more often when the page plays
itself.

## What's proved

- In every match, each animal is a founder or is exactly one trait step from its parent, and keeps the
  body and side that it was born with. For any two bodies that are one step apart, some mutation leads
  from one to the other.
- Two animals with the same traits, side and square have the same moves. No move goes further than the
  stride and wings allow, leaves anything but a flier on water, or takes a friend or an animal that isn't
  smaller. A step to a dry neighbor is allowed just when it's empty or holds a smaller enemy.
- The calendar never changes. It strikes after every tenth turn, with that age's terms, and at no other
  time. Exactly the non-fliers on flooded ground drown, and in a frost exactly the remaining scaly
  animals freeze.
- No survivor is over the age's size limit, and each side's survivors fit its food. An animal within the
  size limit doesn't starve if its whole herd fits, and none starves while a bigger one of its herd survives.
- The winner is the side with more than half of the living animals.

## What's only tested

- That moves run in straight lines, what blocks them, and what a move does to the board.
- Reading a map, and finding the ground and the animal on a square.
- Nests, the supply of eggs, when a match ends, and that the sides begin alike.
- That a famine takes no more than it must, and takes the oldest among equals.
- All of the opponent. One test changes only the last age, and sees its first hatching change.
- All that the page shows and does, including the posted calendar, the warnings, the trees and saving.

## The code

It's all under site/src.

| Where | What |
|-|-|
| rules/ | The game, and all of the claims |
| opponent/ | The search, and how it judges a position |
| art/ | The geometry of silhouettes, coasts and family trees |
| game, selection, forecast | The page's state |
| views/ | The markup, with a style sheet beside each file |

It uses Stet's look, icons, dialogs and tooltips. It leaves out these parts:

- extra/tree_view draws rows that fold, where the family trees are pictures. They fit their dialog and
  scroll with it, so they aren't in extra/zoomable either.
- extra/undo keeps copies of a value. A match is saved as its list of turns, so Undo shortens that list,
  which also works after a reload.
- widgets/toasts would announce the end of an age in a corner. That news belongs on the board, and the
  field notes already read it out.
- widgets/shortcuts is for a list of commands, and the only keys here are the board's own.
