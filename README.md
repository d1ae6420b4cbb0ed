# The Chain That Climbs

A long bead chain that pours out of a jar can leap well above the rim, and stand there in an arch. This web page lets you watch that happen, play with it, and see why. It simulates a chain of 3,000 colored beads in two dimensions, and is written in Stet.

Nothing draws the arch. The beads in the air only fall, hold on to their neighbors and bump into things, and the coil in the jar kicks each stiff little section as it's lifted. Each kick shows as a spark, and a magnifying glass follows them. Turn the stiffness down, and the same chain just slides over the rim.

Start with [your first pour](#run-it-and-make-a-first-pour). After that come [what is proved](#what-is-proved), [what is only tested](#what-is-only-tested), [the rest of the rules](#the-rest-of-the-rules), [the limits](#limits) and [the code](#the-code).

## Run it, and make a first pour

You need Stet, Node 22.15 or later, and a browser that has WebGPU. Run these in the project's folder:

    stet run     # builds the page, and serves it at http://127.0.0.1:8080
    stet test    # runs the tests, some of which need Chromium
    stet prove   # proves the claims

1. Open that address. Within ten seconds, press **More** and switch off **Play by itself when left alone**. If that takes you longer, reload and try again.
2. Press **Tug**, unless the page has already started the chain for you. The chain climbs into an arch. Keep the pointer off it for now, since brushing it makes a wiggle.
3. Wait about 40 seconds, until the heading counts 3,000 beads on the floor.
4. Press **Pours**. The card for Pour 1 has a picture of your pile, a usual arch of 38 links, a best arch of 50 links and a time of 38 seconds.
5. Close the shelf and press **Lay it in**. When the jar is full, raise it and tug again for a taller arch.

These words are used below:

- A **link** is the distance from one bead to the next. All lengths are in links.
- A **pour** starts when a bead leaves a full jar, and ends when all 3,000 are on the floor. **Laying** puts the chain back in the jar.
- A **card** is the record of one pour, and the **shelf**, under Pours, holds the cards.
- **The show** is the page playing by itself when it's left alone.
- A **snarl** is more than 520 beads in flight.
- A **receipt** is a note that's saved with each change to the shelf. It says which card went, if any, and whether that was deleted or pushed out to make room. A window that finds its own receipt missing knows that another window has saved over its change.

## What is proved

These rules hold for every input, in any step that doesn't panic. Indexes and `require` lines that aren't proved are checked at run time.

### The chain

- **The beads keep their number.** Each is counted in just one place: the jar, the air or the floor. The counts add up to 3,000, and are what the two piles and the flight really hold.
- **They keep their order.** No bead leaves the jar or is counted on the floor before one that's ahead of it. Lifting takes only a pile's top bead to that end of the flight, landing does only the reverse, and neither moves another bead.
- **Each is listed once for drawing,** in its own color and at its own place. In a pile that's its own spot, except for a run at the top, where each bead trails the one above it.
- **A bead joins a pile only from just above it.** It's over that pile, give or take a link, and at most 12 links above its surface or the bare floor. It may have sunk to any depth.
- **The coil kicks only a section that's touching it while being lifted.** The section is the last three beads in flight. Its back end has to be at most half a link above the surface, and its front has to be rising. Such a section gets its kick once it's measured, unless the chain is limp or it's rising at under a quarter of a link a second. A step gives at most one kick, right after a bead is lifted, and an empty jar gives none.
- **A kick adds at most half the section's rising speed,** but for rounding. Any more would be energy from nowhere. The section's beads share one push along the jar's axis, which changes their speed but not their places, and touches no other bead.
- **Kicks and landings go by the real jar,** with the height, tilt and speed that it has in that step, or else by the floor. A kick goes by the jar's own coil. Nothing on the page goes around that step.
- **A strand begins to slip past the glass only in a snarl, or once the jar is empty** and the pace is under a bead a second. In every step, the other beads in flight are checked against the glass where it really is.

### The hint, the buttons and the show

- **Nothing asks for laying while a pour's last beads are landing.** While the pour can still get its card and the jar has been empty for under 20 seconds, Lay it in isn't lit and the show does nothing. The hint says that the beads are landing, unless laying has begun.
- **A lit Tug, the hint to pull the glowing end, and the show's own tug all need a full jar.** Tug is disabled whenever the jar is empty.
- **The hint to carry the glowing end** needs all 3,000 beads on the floor, or your hand on one of the last ten.
- **The show never acts while you have hold of the chain, the jar or a peg.**
- **The view doesn't follow a comparison's outline while you hold something or shape the coil.**

### The cards

The shelf's rules are proved for one change at a time, to the shelf that a window has. [Saving can still break them](#limits).

- **A record is of one whole pour.** It begins only after a full jar, and is dropped if laying begins or the jar is full again. It's given out once, when all the beads are on the floor, with each bead once, on its own spot. Recording changes nothing in the room.
- **Of a pour's 2,000 measurements, the usual arch is the 1,000th lowest, and the best is the highest.**
- **A card never changes, but for its star.** Cards are numbered from 1, and no number is used twice.
- **The shelf has at most ten cards and eight stars, newest first.** A card is pushed out only when one more comes to a full shelf, and it's the oldest that's neither starred nor being compared.
- **A starred card goes only when it's deleted.** A delete takes just that card, and only the Delete button can ask for one.
- **Nothing but Undo brings back a deleted card,** and only the Undo button can ask for that. A star brings back its own card only if the receipts show that it was pushed out. Each receipt, as it's written, says truly which card went and how.
- **A card comes back as it was,** star and all, at its place by number. Apart from making room, that changes nothing else, not even the next pour's number. A delete that's undone at once loses nothing.
- **Undo is refused only if the card would be a ninth star, or its number isn't free,** which means that it's on the shelf or hasn't been given out there. A refusal changes nothing.
- **A window makes again each of its last minute's changes whose receipt is missing,** unless what's saved has no receipts at all, or the change is to a new card that's missing too. A pour that's made again gets the next number. If nothing is missing, the window leaves the shelf alone.
- **Set up like this doesn't itself move a bead or the jar,** and so starts no pour.

## What is only tested

Any rule that isn't in the section above is at most tested. Nothing about the shaders, the layout or saving is proved. The browser tests use Chromium with one set of fonts, and no real phone, GPU or screen reader has been tried.

### The jobs that the proofs rely on

- **For the chain,** tests alone check where a pile's surface is, and that the jar's axis is one link long. The claims about kicks and landings share only that surface with the code. Tests also check that beads do land and which spots they take, the trail at a pile's top, turning the coil with the jar, and that each lift leads to a measurement. Measuring the pace, how much of a strand slips, and that the slipping ends are only tested too.
- **For the hint, the buttons and the show,** tests alone check that the page displays what was decided, what you're holding or shaping, the counting of seconds, and telling beads that are dropping in from a chain that has stopped.
- **For the cards,** tests alone check that the recorder sees every moment, its measuring and rounding, that each record becomes a card, and what a card shows. They also check that the page names the right card, that a change which is made again has its effect, and that windows hear of each other's saves.

### The world

The first four of these are checked all through the world's tests, and through seven minutes of the show.

- **No bead vanishes from the air.** In any sixtieth of a second, none joins a pile from more than 20 links away from a bead that lies there, or from the bare base.
- **The glass holds.** No link reaches through the jar and no bead crosses it, unless it's slipping. The coil is drawn inside the jar and under the rim.
- **Every kick is within 3 links of a bead's spot in the coil,** or of the bare bottom. In six whole pours, it's also within a link of a bead as that's drawn.
- **A pile's surface follows its beads.** It's under 2 links above the highest bead nearby, and no bead is 3 above it. On average it's from 1.2 below them to 0.6 above, and where there are none it's the bare base.
- **A kick adds just the push that its spark shows,** in proportion to the stiffness, even while the jar moves.
- **A snarl clears within 10 seconds,** with under 1,200 beads in flight, and the pour finishes.
- **The chain stays in one piece.** Neighbors are about a link apart in a quiet pour. They stay under 2.3 apart through random meddling and rough laying, and it can all be laid back in afterward.
- **Laying finishes within 35 seconds,** however the pointer moves, with the jar standing still at any height and tilt. After a plain pour, 100 beads are in within 6 seconds.
- **A stiff chain climbs, and a limp one doesn't.** A wiggle is still there after 80 beads have run through it.
- **The page does go on.** It asks for laying just as a pour gets its card, and offers a tug just as the jar is full again. Twelve rounds of the show make twelve cards, and each round's pile differs from the last.

### The cards and the page

- **A record agrees with a slow model** through random meddling, and the shelf agrees with another through random use.
- **Windows whose saves cross end up with one shelf.** That's tried in the page for 49 pairs of changes, and against a model in 300 random sessions. The tests carry the saves across themselves. Two real windows were tried once, by hand.
- **Saved cards read back as they were,** including a shelf that an earlier version saved.
- **The picture and the layout are read back from their pixels,** in six sizes of phone and 24 random windows. No control or count moves as the words change.

## The rest of the rules

### Playing

- **Start the chain** by pulling the glowing end over the rim, or press Tug. Tug also restarts a chain that has stopped. It's disabled while the last beads drop back into the jar.
- **Set the jar** by dragging it along its stand, even while it pours. During laying, only the slider moves it. A higher jar makes a taller arch, and near its lowest there's no standing arch, and the pour may slow to a trickle. More has its tilt, the stiffness and three sets of colors.
- **Make a wiggle** by brushing across the arch, or press Flick. Near the top, it hangs almost still while the beads race through it. Slow shows it best.
- **Bend the chain** with up to eight pegs and pulleys. A pulley has a motor, and can fling the chain across the room. A new one is put where it has room. They stay inside the room, and one that's dropped below the floor's edge is put away.
- **Lay it in** by carrying the end up over the jar, or press the button. Move over the jar to shape the coil, and the next arch sways as it follows those folds. The hand follows you by under half a link for each bead that goes through it, so you can't steer until the chain is running in. It starts again from the coil if the chain swings out past a wall. It lays the last 50 beads in the middle, though a jerk of the jar can still throw the head out.
- **The hint and the lit button say what to do next.** Partway through a pour, the hint speaks of laying only once the chain has been still for a second. You may press Lay it in while the last beads are landing, and give up the card.
- **The keyboard does all that a mouse does.** Tab to the picture, move the ring with the arrow keys, and hold Space to grab.
- **What a finger holds follows that finger alone,** and other fingers are ignored until it lifts.
- **The show** pours and lays in, with a new arrangement each round. It waits for 20 seconds after whatever you do to the chain, the jar, the pegs or the shelf, and Slow stretches that wait. It stops rearranging once you've moved the jar or a peg, or used Set up like this.
- **The view draws back** until every bead and peg is in sight. In any window from 320 by 568 upward, either way up, the controls stay below the floor's edge at their full size, and the stand and the magnifying glass stay off the counts. More and the shelf may cover the room while they're open.

### What a card shows

Each whole pour gets one card, whether you started it or the show did.

- It shows the finished pile, in the colors that the beads had when the pour ended.
- It gives the usual arch and the best, in whole links above the rim. The arch is measured as each of beads 501 to 2,500 first leaves the jar.
- It gives the time in the world's seconds, which Slow doesn't stretch.
- It gives the jar's height and tilt, the stiffness, and how many pegs and pulleys there were as bead 501 left. It says "changed on the way" if, between then and bead 2,500, the jar or a peg moved, a peg came or went, the stiffness changed or you held the chain. Flicks, Tug, pegs that draw into the wall, and moves of under a twentieth of a link don't count.

### Using the shelf

The world runs on behind the shelf. Comparing, deleting and undoing never affect the chain, or the card of a pour that's under way.

- **Undo** takes back your latest delete. The shelf offers it in sight, without scrolling, and in words that a screen reader announces. The card comes back in sight, with the focus. Undo switches no comparison on or off.
- **The offer** says which card Undo would push out, and that one can't be brought back. If the card would be a ninth star, the offer says so and waits until you take one off. It belongs to the window in which you deleted, has no time limit, and outlasts closing the shelf. It ends when you use it or delete another card, if the browser's storage is cleared, or if another window puts that card back.
- **Compare** draws a dashed outline of a pour's jar and flying strand, as they were at its usual arch, and the heading adds that figure. The view draws back to show the outline within three seconds, but never takes what you hold from under your pointer to do so. The outline is never counted, grabbed, bumped or kicked. Each window compares one card at a time, until you switch that off or the card goes.
- **Set up like this** restores a card's height, tilt, stiffness, pegs and pulleys at any time, as if you'd used the controls. The jar glides there, and the colors are left alone. A peg that's already in its place stays, the others are put away, and the missing ones come out of the wall, except one that was being held below the floor's edge.

### Saving

- **Cards outlast a reload,** with their stars and their numbering. Nothing else does.
- **If the browser won't save,** the shelf says so, and all of it works for this visit.
- **A saved card that's damaged is left out,** and the others are kept. If all that's saved is lost, the numbers start again from 1.
- **A browser's windows and tabs share one shelf.** If two save together, within 5 seconds they show both changes, as if one had come after the other. Until then, they can show one number on different cards.
- **A star comes before a push-out.** If one window stars a card just as another pushes it out, the card stays. If there's only one star to spare, only one of two is given, and an Undo that needed it goes back to waiting.

## Limits

- **A window that's closed or reloaded within those 5 seconds can lose its latest change,** and so can one that's frozen for over a minute just then. A card that it had just brought back is then deleted for good, and one that it had just starred can be pushed out. Nothing else that was saved earlier is lost.
- **A delete can miss a card that another window has just pushed out.** If a third window stars that card at the same moment, it stays.
- **A window can stop saving after a failed save.** If another window saves meanwhile, it keeps to its own shelf for the visit, so as not to erase that, and says so.
- **Damage to what's saved can lose a starred card, or free a number** if it hits the count of cards after the newest was deleted.
- **The show's next pour can push out a card that Undo brought back,** and another window can push out the card that you're comparing. A star keeps either.
- **A later second tap on a bin deletes the next card,** which has slid under it. A double click deletes only one.
- **A double click on Lay it in lets go again,** since its second click lands on Let go.
- **Set up like this can bring out either of two pegs that crowd each other,** and not always the one that was out in that pour.
- **A held peg or jar follows the pointer only as that moves.** If the view moves for the chain or the jar meanwhile, it keeps its place in the room.
- **With fewer than about 14 frames a second, the world slows down,** and skips nothing.
- **A bead on the floor isn't always counted there.** Beads land in order, so while the strand ahead of them is held up, some 200 can lie there and be counted in flight.
- **The jar doesn't stop when it meets the floor's pile.** At its lowest and most tilted, its corner can dip into a tall pile, and a few of those beads then show inside the glass.

### Where it isn't physics

- Only the beads in flight are simulated. A pile is laid by a rule, in folds, and its beads then keep their spots, even in a tilted jar. They overlap, as if the pile were a few strands deep, and a coil that would rise above the rim is packed flat just under it. The chain can pass in front of itself.
- The kick is a push, and isn't worked out from the joints. A coil that has worn down to one strand kicks as hard as a deep one, and the pile on the floor doesn't kick at all.
- A peg draws back into the wall during laying, when it pinches the chain or could, and when chain is left hanging on it.
- In a snarl the hand lets go, all the pegs draw in, and what they held falls in sight. The slack is folded into the pile in a second or two, and the pegs come back out.
- A strand that's draped over the jar, with slack on the floor behind it, slips through the glass so that the pour can finish. That takes a few seconds. For as long as you hold it against the jar, it stays free of the glass, and the pegs stay in the wall. With no slack on the floor it just hangs, with no glowing end, until it's moved or laid in.
- Slack shifts along the pile as it's folded in, since each bead goes to the next spot in the folds. That can be 60 links from where it lay, and the tests check that it's never 80. The folds turn back 50 links to one side of the strand, and beads can be seen to jump as much as 46.

## The code

It's all in site/src. A module's tests are beside it, as laying.tests is beside laying.stet.

| Files | What they hold |
|-|-|
| ledger, kick | The counts and the kick, in whole numbers |
| yardstick | How the claims measure a bead, apart from the code |
| units, flight, pile | Lengths, beads in the air, and beads at rest |
| chain, ends, section | The whole chain, and how beads pass between the piles and the flight |
| jar, pegs, hand, grip, laying, flick | The things that act on the chain |
| world | The room, which obeys orders and steps the physics |
| stage | What should happen next: the hint, the buttons and the show's cue |
| attendant | The show |
| camera, viewpoint | The world's own view, and the wider one that's shown while comparing |
| engine | One frame, as both the page and the tests run it |
| recorder, pour, setup, dot | Watching a pour, and what's kept of it |
| shelf, stamp | The cards' rules, and what tells one card from another |
| journal | Each change to the shelf, its receipt, and making a lost one again |
| archive, pours | The saved text, and this window's shelf |
| picture/, threading | The shaders and the colors. Start with picture/scene.stet |
| app, session, panels, cards, readout, keys | The page |
| snarls, picture, layout, comparing, undo, saving, windows (.tests) | Tests that span several files |
| helpers/, golden/ | What the tests share, and a shelf that an earlier version saved |

The page uses Stet's look, its icons, the popover from widgets/menus and the sheet from widgets/dialog. It leaves out these parts:

- It needs no extra/data_table, since the shelf is ten pictures in a fixed order.
- The offer to undo isn't one of widgets/toasts, since it's part of the shelf, can't be dismissed, and has words that follow the shelf.
- Undo doesn't use extra/undo, which would put back a whole earlier shelf, and lose the pours since.
- It needs no extra/zoomable or extra/gestures, since the view frames itself and every drag belongs to something in the room.
- It needs no widgets/tooltips, since each control has a label or a familiar icon.
- The picture's keys aren't widgets/shortcuts, since they're held down as a mouse button is.
