# Reviews

## 2027-01-09, of commit 61f21f0

### Bugs, worst first

**1. Two windows that save at nearly the same moment lose a card or a star, and say nothing.**

- *Input.* Open the built page in two windows of one browser, side by side, with cards 3, 2 and 1 saved and the show off. Choose Ember in one. Press Tug in both at the same moment, and let both pours end. Reloading both at the same moment and leaving the show to tug does it too, since fresh pages pour alike.
- *Right answer.* Cards 5, 4, 3, 2 and 1. README.md says that each whole pour gets a card, that no number is used twice, and that tabs share one shelf. It also listed "two tabs that pour at once lose no card or star" as tested.
- *What it did.* Both windows counted 3,000 on the floor, and both shelves had 4, 3, 2 and 1. Card 4 was the Ember pour, and the other pour was nowhere. A card was lost in all 7 tries, with 0, 3 or 9 cards saved. With the Tugs 0.1 or 1 second apart, both cards were kept.
- *Stars too.* With ten cards, star 10 in one window and 9 in the other, up to 30 ms later. Only 9 ended up starred, in all 5 tries. From 60 ms apart, both did.
- This was real Chromium, driven by a script. The project's own test of two tabs doesn't show it.

**2. Tug lights up before the jar is full, and the whole pour that it then starts gets no card.**

- *Input.* With the show off, press Tug, and then Lay it in after 3 seconds. Press Tug as soon as it lights up. There's about a quarter of a second in which to do it, or a second and a half with Slow on. Let all the beads reach the floor.
- *Right answer.* A card, or else no invitation to tug yet. The laying had run to its end, and the page looked as it does for a full jar: Tug was the lit button, Lay it in was disabled, and the hint was "Pull the glowing end over the rim, and let go."
- *What it did.* The chain poured until 3,000 were on the floor, and the shelf stayed empty, with no word of why. The only sign was the count at the press: 2,985 in the jar when pressed 0.12 seconds after it lit, and 2,987 when pressed 0.6 seconds after with Slow on. Pressed a second later, it gave card 1. By README.md's letter the jar wasn't full, but the viewer did just what the page asked.

### For the owner to decide

Each of these was seen. README.md or a test allows it, but a viewer could be hurt by it.

1. **With the show on, Undo can cost two cards.** From cards 10 to 1, delete 1. The show fills the shelf again within a round. Undo then pushes out 2, as the offer warns, and the show's next pour pushes out 1 again, unless it has been starred or is being compared. A shelf that's left to the show is always full, so this isn't rare.
2. **A second tap on the bin, just over half a second after the first, deletes the next card too.** On a phone, card 2's bin slides under the finger once card 1 has gone. Taps 544 ms apart deleted both, and only card 2 could be brought back. Up to 500 ms apart, only card 1 went.
3. **Another tab's pour pushes out the card that you're comparing,** with no offer to undo. Compare with card 1 of ten, and pour in a second tab.
4. **After one failed save, a tab can stop saving for the whole visit.** If another tab saves meanwhile, the first tab's later stars are lost at its reload, though the storage works again. The shelf does warn of it.
5. **The show sometimes lays the chain in just before a pour ends, so that it gets no card.** Left alone in the world for 60 rounds, at 60 frames a second, it did so in rounds 9 and 56, with an empty jar and 89 and 29 beads in flight.
6. **Set up like this can bring out the other one of two pegs that crowd each other.** A pour had a peg out at (14, 60), and the pulley drawn into the wall at (8, 66). Setting up a fresh room like it gave the pulley out, and the peg in the wall.
7. **Damage to the first saved line alone can give a number out again.** With cards 2 and 1 saved, 3 deleted and that line damaged, the next pour was card 3.

### What else was tried, with no bug found

- **The built page in Chromium, with no GPU.** 320 random stars, deletes, undos, comparisons, reloads and cards from another tab agreed with a separate model, down to what was saved. Also double clicks and double taps on a bin, Undo and Pours; the offer in six sizes of window, from 320 by 568; Undo with eight stars; and storage that was full, blocked or cleared.
- **The world.** Two pours, each laid back in, at each of 60 settings of height, tilt and stiffness. Four of them, all from the lowest jar, stalled or were still trickling after 150 seconds, as README.md warns. In 600 sessions of random meddling and 600 pours among random pegs, nothing panicked, the chain didn't break, and it could always be laid back in. Another 60 sessions kept their count, and passed the tests' checks on landings, kicks and the glass.
- **The picture,** in one frame of a comparison, drawn in software.
- **Not tried:** a real GPU, phone or screen reader, or another browser. The limits in README.md that the owner has already settled weren't sought out again.
