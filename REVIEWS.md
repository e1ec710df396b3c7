# Reviews

## 2027-01-09, of a6d0025

Two small bugs were found. Neither loses a game or changes what a fire does.

### Bugs

1. **"Night can't fall yet" goes on to say false things after another tab has played.**
   - Input: in a new game, press "Let night fall", and leave the refusal open. In a second tab, spend ten
     visits on Hop, each with the first thing present, and look at the first tab. Spend the last two, and
     look again.
   - Right: the refusal closes, or stays true. README.md says that tabs share the game, and that twelve
     keepsakes are always enough.
   - Seen: it said "The nest would have 10 keepsakes, and that's not enough", while the second tab was
     offering to let night fall on that same bird. Then, under a heading of "The last night", it said "The
     nest would have 12 keepsakes, and that's not enough" and "Spend more visits first". (The deal is
     random, and about one set of ten in fifty really isn't enough. Twelve always is.)
2. **A name that can't be seen is accepted.**
   - Input: in a new game, choose a thing, replace "Ember" with U+2800, the blank Braille cell that people
     paste into games as an empty name, and press Enter.
   - Right: "Write in a name.", and no visit is spent, as with U+3164 or U+200D. README.md says "A name has
     to have something in it that can be seen."
   - Seen: the visit is spent, the heading reads " · Life 1 · Visit 2 of 12", the caption " hears its name,
     and says it back." and the bubble "!". The name is saved. A lone U+0007 is accepted too.

### For the owner to decide

- **Night is refused at just the point that the ticket describes.** This is README.md's open question.
  The three first wishes take six visits. With Its own name (bell), Your name (seashell), Spark (yarn),
  Smoke ring (cinnamon), Whistle (orange) and Lullaby (ribbon), night is refused, and in the order of the
  ticket's case 1 it's first allowed after nine. Those six couldn't hatch an egg, but some that could are
  refused too: the myrrh, cinnamon, star anise, pine cone and candle give 32 warmth with the bell spared.
  They're called "not enough" because the myrrh couldn't be saved instead.
- **A keeper can't get a damaged game back.** With the end of a save cut off, the page warns and shows a
  new bird. The first visit then replaces the save, with no question, and the warning goes. The old text is
  kept under "phoenix.unread", but the page never mentions or offers it, and there's no export.

### What was tried

All of it was on the built page in Chromium, apart from the search.

- Random games of seven lives, by mouse at 1280 by 800 and by touch at 390 by 664, against a separate
  model: visits, early nights, drags, lumps, Undo, rebuilds, warmth, wishes, the jar, and reloads during
  a fire. The only differences came from the driver's own presses.
- The rebuild's search with worn keepsakes, which README.md names as a gap. Of 6,000 random sets of 7 to
  11, it refused 2,028, and a much longer search found none of those to be enough.
- The ticket's cool nest lit twice, then rebuilt and hatched, with the guests and their hesitations.
- Double clicks and a held Enter, and whether a yes lies under the button that asks, in eight windows.
  Starting over during a fire. A second tab acting during a question, or while a lump is held.
- Full storage, two damaged saves in a row, a save with wishes that no fire earned, odd names, and a game
  of 300 lives, which opens in under a second.
- A tab left open on the build before this ticket. It offers the given-up visits, but can't save over
  the newer game. A rollback of the site wasn't tried.
- Heirlooms with 1 to 23 memories at 1280 by 800. On the roof all stays in view. In the nest, holding one
  with 23 pushes the wishes 5 pixels past the window's edge, but they can still be read.
