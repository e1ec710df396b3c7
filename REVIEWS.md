# Reviews

The five bugs below have since been fixed, and README.md has what the owner decided.

## 2027-01-09, of a6d0025

Two small bugs were found. Neither loses a game or changes what a fire does.

### Bugs

1. **"Night can't fall yet" goes on to say false things after another tab has played.**
   - Input: in a new game, press "Let night fall", and leave the refusal open. In a second tab, spend ten
     visits on Hop, each with the first thing present, and look at the first tab. Spend the last two, and
     look again.
   - Right: the refusal closes, or stays true. README.md says that tabs share the game, and that twelve
     keepsakes are always enough.
   - Seen: it said "The nest would have 10 keepsakes, and that's not enough", while the second tab was
     offering to let night fall on that same bird. Then, under a heading of "The last night", it said "The
     nest would have 12 keepsakes, and that's not enough" and "Spend more visits first". (The deal is
     random, and about one set of ten in fifty really isn't enough. Twelve always is.)
2. **A name that can't be seen is accepted.**
   - Input: in a new game, choose a thing, replace "Ember" with U+2800, the blank Braille cell that people
     paste into games as an empty name, and press Enter.
   - Right: "Write in a name.", and no visit is spent, as with U+3164 or U+200D. README.md says "A name has
     to have something in it that can be seen."
   - Seen: the visit is spent, the heading reads " · Life 1 · Visit 2 of 12", the caption " hears its name,
     and says it back." and the bubble "!". The name is saved. A lone U+0007 is accepted too.

### For the owner to decide

- **Night is refused at just the point that the ticket describes.** This is README.md's open question.
  The three first wishes take six visits. With Its own name (bell), Your name (seashell), Spark (yarn),
  Smoke ring (cinnamon), Whistle (orange) and Lullaby (ribbon), night is refused, and in the order of the
  ticket's case 1 it's first allowed after nine. Those six couldn't hatch an egg, but some that could are
  refused too: the myrrh, cinnamon, star anise, pine cone and candle give 32 warmth with the bell spared.
  They're called "not enough" because the myrrh couldn't be saved instead.
- **A keeper can't get a damaged game back.** With the end of a save cut off, the page warns and shows a
  new bird. The first visit then replaces the save, with no question, and the warning goes. The old text is
  kept under "phoenix.unread", but the page never mentions or offers it, and there's no export.

### What was tried

All of it was on the built page in Chromium, apart from the search.

- Random games of seven lives, by mouse at 1280 by 800 and by touch at 390 by 664, against a separate
  model: visits, early nights, drags, lumps, Undo, rebuilds, warmth, wishes, the jar, and reloads during
  a fire. The only differences came from the driver's own presses.
- The rebuild's search with worn keepsakes, which README.md names as a gap. Of 6,000 random sets of 7 to
  11, it refused 2,028, and a much longer search found none of those to be enough.
- The ticket's cool nest lit twice, then rebuilt and hatched, with the guests and their hesitations.
- Double clicks and a held Enter, and whether a yes lies under the button that asks, in eight windows.
  Starting over during a fire. A second tab acting during a question, or while a lump is held.
- Full storage, two damaged saves in a row, a save with wishes that no fire earned, odd names, and a game
  of 300 lives, which opens in under a second.
- A tab left open on the build before this ticket. It offers the given-up visits, but can't save over
  the newer game. A rollback of the site wasn't tried.
- Heirlooms with 1 to 23 memories at 1280 by 800. On the roof all stays in view. In the nest, holding one
  with 23 pushes the wishes 5 pixels past the window's edge, but they can still be read.

## 2027-01-09, of b7c2d08

A second look at the same code, in places that the review above didn't go. Three more bugs were found, all
in the page. None loses a game. The two bugs above are still open.

### Bugs

1. **In a window about 1,000 pixels wide, two of the three things don't show what they catch at.**
   - Input: open a new game at 962 by 601, as on a small tablet on its side, with a mouse or by touch.
   - Right: each of the three cards can be read, as at 960 or 1280. "Catches at" is the number by which a
     keeper chooses what should hold a memory, the roof gives it nowhere else, and a visit can't be undone.
   - Seen: the first two cards' words run under the next card, and read "Catches a" and "Gives 3 h", with
     no number for catching. A name can be cut too, as in "Spinning t". The number is wholly hidden at every
     width from 961 to 995, and partly up to 1013, at each of three heights. With a scroll bar, those
     limits are 1010 and 1028.
2. **A tab that slept through a life goes on holding a keepsake that burned, and offers to save it.**
   - Input: in the nest of the ticket's case 2, with the lavender at outer 7, press the myrrh. Go to
     another address in that tab. In a second tab, light the nest, and spend the chick's twelve visits on
     Hop, never with the myrrh. Press the browser's Back in the first tab, and then "Rebuild the nest to
     save this". Freezing the first tab, as a browser may do in the background, has the same effect. One
     that's merely hidden is fine.
   - Right: nothing is held, since the myrrh isn't in this nest. README.md says that a tab catches up, and
     that a rebuild "always gives a nest that hatches the egg and spares the keepsake that you chose".
   - Seen: life 2's nest, beside a card for the myrrh that says "It holds . Here it gets 7 heat, so it
     burns." The rebuild replaced the saved nest with one of which the page said "This would spare nothing,
     and the phoenix won't light it." That happened three times in three. Undo brings the nest back.
3. **In the nest, an old heirloom's tooltip takes the press that's meant for the keepsake below it.**
   - Input: at 1280 by 800, have the bell hold Its own name, Your name, The cat, The moon, Hop and Flap.
     Lay it at outer 12, with the cinnamon at inner 12. Rest the mouse on the bell, move it straight down
     to the cinnamon, and press it, or drag it to a gap.
   - Right: the cinnamon is picked up or moved, as it is when the bell holds only the first five of those.
   - Seen: the bell's tooltip, now three lines tall, covers the cinnamon, and was still there after five
     seconds. The press picks up nothing, and the drag moves nothing. A second press works. It was the same
     in two other pairs of places, at three speeds of the mouse, and with 23 memories.

### For the owner to decide

- **With forced colors, as in Windows' contrast themes, the map loses most of its marks.** "Known", "ready
  to learn" and "out of reach" are all the same plain ring, and the beads and the warmth bar vanish. The
  game can still be played from its words, and nothing promises this.
- **A save whose wishes no fire earned is believed,** as README.md says it may be. One that lists Tag twice
  and Call up the sun for its first life opens with three lumps. It takes editing the save by hand.

### What was tried

All of it was on the built page in Chromium, with real mouse, touch and key events, apart from the timings
and the 250 moves.

- The visit's cards at widths from 320 to 1300, and the roof and the nest on phones and tablets, upright
  and on their sides. Forced colors, and the sunrise with reduced motion.
- At 1280 by 800, names of 16 wide letters, a lesson with up to eleven holders, and each lesson chosen with
  an heirloom of 23 memories. "Teach it" and the wishes stayed in view.
- A short life by keyboard alone, from its last visit to the chronicle. Escape, Enter, a press outside and
  a reload at each of the three questions, none of which changed the save.
- Two fingers dragging at once, the right and middle buttons, and 250 moves all undone.
- Hidden and frozen tabs, the browser's Back, two new tabs with no save, and the chronicle open through a
  hatching. Storage that's cleared during play gives a new bird. With storage blocked, the page says that it
  can't save, and a whole life can still be played.
- Names with quotes, markup, joined emoji, half an emoji, a NUL and right-to-left text, none of which
  damages the save. Saves that are empty, `null` or 100,000 brackets deep, which are reported as damaged.
- Short lives of 6 to 11 keepsakes, with the processor slowed six times. No press took over 0.4 seconds.
- The notes that a fire and a first morning ask for, which stop when the sound is turned off. Still nobody
  has listened, and no other browser was tried.
