# Reviews

Bugs 1 to 5 have been fixed since, and so has the show's laying too soon. The owner has accepted the rest, and README.md gives them as limits.

## 2027-01-09, of commit 61f21f0

### Bugs, worst first

**1. Two windows that save at nearly the same moment lose a card or a star, and say nothing.**

- *Input.* Open the built page in two windows of one browser, side by side, with cards 3, 2 and 1 saved and the show off. Choose Ember in one. Press Tug in both at the same moment, and let both pours end. Reloading both at the same moment and leaving the show to tug does it too, since fresh pages pour alike.
- *Right answer.* Cards 5, 4, 3, 2 and 1. README.md says that each whole pour gets a card, that no number is used twice, and that tabs share one shelf. It also listed "two tabs that pour at once lose no card or star" as tested.
- *What it did.* Both windows counted 3,000 on the floor, and both shelves had 4, 3, 2 and 1. Card 4 was the Ember pour, and the other pour was nowhere. A card was lost in all 7 tries, with 0, 3 or 9 cards saved. With the Tugs 0.1 or 1 second apart, both cards were kept.
- *Stars too.* With ten cards, star 10 in one window and 9 in the other, up to 30 ms later. Only 9 ended up starred, in all 5 tries. From 60 ms apart, both did.
- This was real Chromium, driven by a script. The project's own test of two tabs doesn't show it.

**2. Tug lights up before the jar is full, and the whole pour that it then starts gets no card.**

- *Input.* With the show off, press Tug, and then Lay it in after 3 seconds. Press Tug as soon as it lights up. There's about a quarter of a second in which to do it, or a second and a half with Slow on. Let all the beads reach the floor.
- *Right answer.* A card, or else no invitation to tug yet. The laying had run to its end, and the page looked as it does for a full jar: Tug was the lit button, Lay it in was disabled, and the hint was "Pull the glowing end over the rim, and let go."
- *What it did.* The chain poured until 3,000 were on the floor, and the shelf stayed empty, with no word of why. The only sign was the count at the press: 2,985 in the jar when pressed 0.12 seconds after it lit, and 2,987 when pressed 0.6 seconds after with Slow on. Pressed a second later, it gave card 1. By README.md's letter the jar wasn't full, but the viewer did just what the page asked.

### For the owner to decide

Each of these was seen. README.md or a test allows it, but a viewer could be hurt by it.

1. **With the show on, Undo can cost two cards.** From cards 10 to 1, delete 1. The show fills the shelf again within a round. Undo then pushes out 2, as the offer warns, and the show's next pour pushes out 1 again, unless it has been starred or is being compared. A shelf that's left to the show is always full, so this isn't rare.
2. **A second tap on the bin, just over half a second after the first, deletes the next card too.** On a phone, card 2's bin slides under the finger once card 1 has gone. Taps 544 ms apart deleted both, and only card 2 could be brought back. Up to 500 ms apart, only card 1 went.
3. **Another tab's pour pushes out the card that you're comparing,** with no offer to undo. Compare with card 1 of ten, and pour in a second tab.
4. **After one failed save, a tab can stop saving for the whole visit.** If another tab saves meanwhile, the first tab's later stars are lost at its reload, though the storage works again. The shelf does warn of it.
5. **The show sometimes lays the chain in just before a pour ends, so that it gets no card.** Left alone in the world for 60 rounds, at 60 frames a second, it did so in rounds 9 and 56, with an empty jar and 89 and 29 beads in flight.
6. **Set up like this can bring out the other one of two pegs that crowd each other.** A pour had a peg out at (14, 60), and the pulley drawn into the wall at (8, 66). Setting up a fresh room like it gave the pulley out, and the peg in the wall.
7. **Damage to the first saved line alone can give a number out again.** With cards 2 and 1 saved, 3 deleted and that line damaged, the next pour was card 3.

### What else was tried, with no bug found

- **The built page in Chromium, with no GPU.** 320 random stars, deletes, undos, comparisons, reloads and cards from another tab agreed with a separate model, down to what was saved. Also double clicks and double taps on a bin, Undo and Pours; the offer in six sizes of window, from 320 by 568; Undo with eight stars; and storage that was full, blocked or cleared.
- **The world.** Two pours, each laid back in, at each of 60 settings of height, tilt and stiffness. Four of them, all from the lowest jar, stalled or were still trickling after 150 seconds, as README.md warns. In 600 sessions of random meddling and 600 pours among random pegs, nothing panicked, the chain didn't break, and it could always be laid back in. Another 60 sessions kept their count, and passed the tests' checks on landings, kicks and the glass.
- **The picture,** in one frame of a comparison, drawn in software.
- **Not tried:** a real GPU, phone or screen reader, or another browser. The limits in README.md that the owner has already settled weren't sought out again.

## 2027-01-09, a second look, of commit 6e5919a

The code is the same as above. This review left the shelf's saving and Undo alone, and looked at the page with its picture running, at the pointer, and at the end of a pour. The bugs were seen in the built page, in real Chromium with WebGPU in software, driven by a script. Each starts from a fresh page, with the show off.

### Bugs, worst first

**3. For the last six seconds of a plain pour, the page tells you to lay the chain back in, and doing so loses the pour's card.**

- *Input.* Press Tug. About 32 seconds later the jar is empty, Lay it in lights up, and the hint says "Carry the glowing end up over the jar to lay it back in." Wait 5 seconds more, and press Lay it in.
- *Right answer.* Card 1, or else no invitation to lay it in until the pour has its card. README.md does say that a pour gets none if laying begins first, but the viewer watched the whole chain come down, and then did what the page asked.
- *What it did.* The chain went back in, and the shelf stayed empty, with no word of why. Presses after 1, 3 and 5 seconds all lost the card, and one after 6.2 seconds kept it. At 3 and 5 seconds the whole chain was lying on the pile, with its last loops sliding. The only signs were the count, 103 and 114 in flight, and that the glowing end which the hint names wasn't there yet.
- *How long.* 5.9 seconds in a plain pour on a fresh page, or 33 with Slow on. At 60 random settings of the jar and the stiffness it was from 1.3 to 9.2 seconds, and typically 2. Bug 2 is its like at the other end of a round, but lasts a quarter of a second.

**4. On a phone on its side, the controls cover the pile, and a finger can't pick up the glowing end.**

- *Input.* With a touch screen at 844 by 390, press Tug and wait 70 seconds. Put a finger on the glowing end, at pixel (568, 314), and carry it up over the jar, as the hint says.
- *Right answer.* The chain starts to go in, as it did for the same drag at 390 by 844, 915 by 412 and 1024 by 768. SPEC.md has the viewer lay the chain in by hand, and the ticket names this size of phone.
- *What it did.* Nothing: 3,000 stayed on the floor. The controls take two rows, and reach 52 pixels above the floor's edge, across most of the pile. The end is behind the Pulley button, and a tap on it added a pulley. The drag also failed at 667 by 375, and upright at 360 by 640, where the controls take three rows and the end is beside a button. Lay it in still works.
- *Pegs too.* At 844 by 390, a peg that was dropped 12 links above the floor couldn't be dragged again.
- The rows depend on the font, so a real phone may differ at the edges. The touch screen matters: with a mouse, the controls fit in one row at 844 by 390, though not at 667 by 375.

**5. While comparing, a held chain can slide away from a pointer that's still, and then jump back.** It's small, and loses nothing.

- *Input.* At 960 by 540, set the height to 100, make a whole pour, lay it in and compare with its card. Lower the jar to 60. A second later, lift the glowing end about 35 links, and hold the mouse still for 6 seconds. Then move it by one pixel.
- *Right answer.* The end stays under the pointer, since neither the pointer nor the view has moved. README.md says that comparing never affects the chain, and that what's held follows the finger.
- *What it did.* The end sank 12 links, or 30 pixels, away from the pointer. The move of one pixel snapped it back, which whipped 36 more beads out of the jar.

### For the owner to decide

8. **A double click on Lay it in seems to do nothing,** since its second click lands on Let go. After a pour, with clicks 0.15 seconds apart, all 3,000 stayed on the floor.

### What else was tried, with no bug found

- **The page, with WebGPU.** No shader or GPU error was reported, in windows from 1 pixel wide to 5120 by 1440, and the picture came back after the GPU was destroyed. The jar was let go over the controls, outside the window, with the other button down and behind the open shelf. Also a second finger, a canceled touch, turning the phone during a drag, a pour started by the keys alone, and leaving the page and coming back during a pour.
- **Frame rates.** A plain pour's card had the same figures at 10, 20, 60, 144 and 240 frames a second.
- **An hour of the show,** on a clock that was run fast. It made 57 cards with no error, and the script's memory stayed under 7 MB.
- **The world,** in 200 sessions each of: Lay it in and Let go, up to four times over; a coil laid with the pointer held in one place, and then poured; up to eight pegs and pulleys, half of the time down where the pile grows; and the head, the tail or the strand hauled around the jar and the room. The last laying always filled the jar, and took no more than 35 seconds. Every pour that was left to run from a jar above 45 finished. Links were measured in the first and last kinds, and none was over 2.3 long.
- **Not tried:** a real GPU, phone or screen reader, or another browser.
