# The Chain That Climbs

A chain of 3,000 colored beads pours out of a jar, and leaps into a standing arch on the way. It's a world in two dimensions, written in Stet and drawn in the browser by WebGPU.

Nothing draws the arch. The beads in the air only fall, hold on to their neighbors and bump into things, and the coil kicks each stiff little section as it's lifted. Each kick shows as a spark, and a magnifying glass follows them. Turn the stiffness down, and the same chain just slides over the rim.

    stet run     # builds it, and serves it at http://127.0.0.1:8080
    stet test    # runs the tests
    stet prove   # proves the claims

## What you can do

- **Start it.** Pull the glowing end over the rim and let go, or press Tug.
- **Set the jar.** Drag it up or down its stand, even while it pours. While the chain is laid in, only the slider moves it. A higher jar makes a taller arch. Near its lowest there's no standing arch, since what climbs at first sinks back to the rim, and the pour may slow to a trickle. Its tilt, under More, aims the stream.
- **Make a wiggle.** Brush across the arch, or press Flick. Near the top, the wiggle hangs almost still while the beads race through it. Slow shows it best.
- **Bend the chain.** Drag pegs and pulleys into its way. A pulley has a motor, and can fling the chain across the room. You can have eight in all. They stay inside the room, and one that's dropped below the floor's edge is put away.
- **Lay it back in.** Carry the end from the floor up over the jar, or press Lay it in, and move over the jar to shape the coil. The hand follows you only as beads go through it, by under half a link for each, so you can't steer until the chain is running in. The next arch sways as it follows those folds. If the chain swings out past a wall, the hand starts again from the coil. It lays the last 50 beads in the middle, though a jar that's jerked just then can still throw the head out.
- **Follow the lit button and the hint.** While the jar is empty and the pour can still get its card, Lay it in isn't lit, the hint says that the last beads are landing, and the show waits. You may still press it, and give up the card. If beads are still in flight 20 of the world's seconds after the jar emptied, they all go on to laying. Partway through a pour, the hint speaks of laying only once the chain has been still for a second. It names the glowing end only when that's there, or you're holding it. While the last beads drop back into the jar, Tug is disabled and the hint doesn't ask for a pull. A chain that has stopped can still be tugged.
- **Use the keyboard.** Tab to the picture, and a ring appears. The arrow keys move it as a mouse would, and holding Space holds the button down.
- **Keep your pours.** Each whole pour leaves a card on the shelf, under Pours.

In any window from 320 by 568 upward, either way up, the controls stay below the floor's edge at their full size, and the stand and the magnifying glass stay off the counts. The floor rises and the view draws back as far as that takes. More and the shelf may cover the room while they're open.

Left alone, it plays by itself, with a new arrangement each round. It waits while you hold anything, and for 20 seconds after whatever you do to the chain, the jar, the pegs or the shelf. Slow stretches that wait, as it does everything. It stops rearranging once you've moved the jar or a peg, or used Set up like this. More has a switch for that, and three sets of colors.

## The shelf of pours

**A pour** starts when a bead leaves a full jar, and ends when all 3,000 are on the floor. It then gets one card, whether you started it or the show did. If laying begins first, or the jar is full again, it gets none. Cards are numbered from 1, and no number is used twice.

**A card** never changes, but for its star. It shows:

- The finished pile, with each bead on its own spot and in the color that it had when the pour ended.
- The usual arch and the best. The climb above the rim is measured as each of beads 501 to 2,500 first leaves the jar. The usual is the 1,000th lowest of those, and the best is the highest, in whole links.
- The time from start to end, in the world's seconds, which Slow doesn't stretch.
- The jar's height and tilt, the stiffness, and how many pegs and pulleys there were as bead 501 left. It says "changed on the way" if, between then and bead 2,500, the jar or a peg moved, a peg was added or put away, the stiffness changed or you held the chain. Flicks, the Tug button and pegs that draw into the wall don't count. Nor does a move of under a twentieth of a link, since a glide never quite ends.

**The shelf** has the newest first, and the world runs on behind it. You can delete a card, and star up to eight. It holds ten, and an eleventh pushes out the oldest that's neither starred nor being compared. So a starred card goes only when you delete it.

**Undo** takes back your latest delete. The shelf says "Pour 2 deleted" beside an Undo button, which is in sight without scrolling, and a screen reader announces it. The card comes back as it was, star and all, at its place by number, in sight and with the focus. It's then a card like any other. The offer has no time limit, outlasts closing the shelf, and belongs to the tab in which you deleted. It ends when you use it, delete another card or reload. Undo switches no comparison on or off, and works even if the browser won't save. Deleting and undoing never affect the chain, or the card of a pour that's under way. If the shelf has changed since the delete:

- **On a shelf that has filled up again,** the card that comes back pushes out the oldest other card that's neither starred nor being compared. The offer names that card beforehand, and it can't be brought back.
- **If the card had a star, and eight others have one now,** Undo waits until you take a star off, and the offer stays and says so.
- **If the browser's storage has been cleared,** the numbers start again, and the offer ends. It also ends if another tab has put that card back.

**Compare** works on one card at a time, until you switch it off, delete that card or reload. It draws a dashed outline of that pour's jar and flying strand, where they were at a measurement that rounds to its usual arch. The view draws back to keep it in sight, and the heading adds what that pour usually had. Whatever you hold stays under your pointer, as it does without a comparison, so the view waits to draw back or come in for an outline while you hold something or shape the coil. Recording and comparing never affect the chain, and the outline is never counted, grabbed, bumped or kicked.

**Set up like this** restores a card's height, tilt, stiffness, pegs and pulleys, at any stage, as if you'd made those changes yourself. The jar glides there. A peg that's already in its place stays, the others are put away, and the missing ones come out of the wall, but for one that was being held below the floor's edge. It leaves the colors alone, and starts no pour.

**Windows that save together** lose nothing. Within 5 seconds they show the same shelf, with both changes, as if one had come after the other. That goes for pours, stars, deletes and Undo, and a new card's number may take that long to settle. If one window stars a card just as the other pushes it out, the star comes first. If there was only one star to spare, only one of two is given, and an Undo that needed it goes back to waiting.

The browser keeps only the later of two such saves, and it's the window whose save was replaced that makes its change again. **If that window is closed or reloaded sooner,** what it had just done can be lost: its new card or star is gone, a card that it deleted or took a star off is as it was, and one that it brought back is deleted for good. Nothing that was saved earlier is lost, but for a card that it had just starred and the other pushed out. The same goes for a window that's frozen for over a minute just then.

**Cards outlast a reload,** with their stars and their numbering. If the browser can't save them, the shelf says so, and works for this visit. A saved card that's damaged is left out, and the others are kept. If what's saved is all lost, the numbers start again from 1. A browser's tabs share one shelf, but each has its own comparison, which ends if another tab deletes that card or pushes it out, whether by a pour or by Undo.

## Limits

- **Only the cards outlast a reload.** The coil, the pegs, an unfinished pour and the offer to undo don't.
- **The show's next pour can push out a card that Undo brought back,** and another tab's pour can push out the card that you're comparing. A star keeps either.
- **A later second tap on a bin deletes the next card,** which has slid under it. A double click deletes only one.
- **A double click on Lay it in lets go again,** since its second click lands on Let go.
- **A tab can stop saving after a failed save.** If another tab saves meanwhile, it keeps to its own shelf for the visit, so as not to erase that, and says that it isn't saving.
- **Damage to what's saved can free a number,** if it hits the count of cards after the newest was deleted.
- **Set up like this can bring out either of two pegs that crowd each other.** Only one comes out, and it needn't be the one that was out in that pour.
- **A held peg or jar follows the pointer only as that moves.** If the view draws back or comes in for the chain or the jar meanwhile, it keeps its place in the room until then, whether or not you're comparing.
- **A bead that lies on the floor isn't always counted there.** Beads land in order, so while the strand ahead of them is held up, some 200 can lie on the floor and be counted in flight.
- **A strand can pass through the glass.** One that's draped over the jar slips off its front, so that the pour can finish. If you catch it on the way, it stays free of the glass, and the pegs stay in the wall, for as long as you hold it against the jar.
- **The jar doesn't stop when it meets the floor's pile.** At its lowest and most tilted, its corner can dip into a tall pile, and a few beads that are counted on the floor then show inside the glass. That happened after 3 of 300 pours from a low, upright jar.

## The rules

These are proved about the chain:

- **The beads keep their number.** Each is counted in exactly one place: the jar, the air or the floor. The three counts add up to 3,000, and are the numbers of beads that the two piles and the flight really hold.
- **They keep their order.** No bead is counted on the floor before one that's ahead of it, or out of the jar before one that's ahead of it. Lifting takes only a pile's top bead to that end of the flight, landing does only the reverse, and neither changes another bead's spot or its place in the line.
- **They're drawn in that order.** The list of beads to draw has each bead once, in its own color and at its own place, in both piles and in flight. In a pile that's its own spot, except for a run at the top, where each bead trails the one above it. Working out that trail, turning the coil with the jar, and that neighbors come out about a link apart, are only tested.
- **A bead joins a pile only from just above it.** At the moment when it's counted on the floor or in the jar, it's over that pile, give or take a link, and no more than 12 links above its surface or the bare floor. It may have sunk to any depth in the pile. That beads do land, and which spot each then takes, are only tested.
- **The coil kicks a section only if it's touching the coil while being lifted.** The section is the last three beads in flight. Its back end has to be no more than half a link above the surface, and its front has to be rising. An empty jar gives none. A step gives at most one kick, right after a bead is lifted from the jar, and the kick changes no bead outside the section. Once such a section is measured it does get its kick, unless the chain is limp or it's rising at under a quarter of a link a second. That each lift leads to a measurement is only tested.
- **A kick adds no more than half the section's speed,** beyond which the chain would get energy from nowhere. Its beads share one push, out along the jar's axis, and their gains add up to at most half of the speed at which its front is rising, but for rounding. The kick changes their speed, and not their places. The limit rests on the axis being one link long, which is only tested, since the prover can't follow a sine.
- **Kicks and landings go by the real jar.** Each is measured against the height and tilt that the jar has in that step, and how fast each is changing, or else against the floor, and a kick against the jar's own coil. The compiler checks that nothing on the page goes around that step.
- **A strand begins to slip past the glass only in a snarl, or once the jar is empty and the pour has stopped.** A snarl is more than 520 beads in flight, and stopped is a pace of under a bead a second. In every step, the beads in flight that aren't slipping are checked against the glass where the jar really is. Measuring the pace, how much of the chain slips, that the glass stops the rest, and that the slipping ends, are only tested.
- **The show never acts while you have hold of the chain, the jar or a peg** in the picture. Telling what you have hold of, and the wait of 20 seconds, are only tested.
- **Nothing asks for laying while a pour's last beads are landing.** While the jar has been empty for under 20 seconds and the pour is being recorded, the show does nothing, the world isn't at a stage that invites laying, and the hint says that the beads are landing, unless laying has begun. That the buttons follow the stage, the counting of those seconds, and that the page and the show do go on afterward, are only tested.
- **The stage that lights Tug, the hint to pull the glowing end, and the show's own tug all need a full jar.** The hint to carry the glowing end needs all 3,000 beads on the floor, or your hand on one of the last ten. Telling beads that are dropping in from a chain that has stopped is only tested.

The claims about kicks and landings have their own arithmetic and limits. All that they share with the code is `Pile.surface`, which says how high a pile is, and is only tested.

These are proved about the cards:

- **A record is of one whole pour.** It begins only after the jar was seen full, and is dropped if laying or a full jar is seen. It's given out once, when all 3,000 beads are seen on the floor, and its pile has each bead once, on its own spot. That the recorder sees every moment, the rounding of the spots, and that each record becomes a card, are only tested.
- **Of 2,000 measurements, the usual arch is the 1,000th lowest, and the best is the highest.** Only that choice is proved. The measuring, putting those two figures on the card, and the rest of what a card shows, are only tested.
- **Recording changes nothing in the room.** The view doesn't follow an outline while your pointer is at work. The rest of how comparing leaves the chain alone is only tested, though the world is never given the outline, and learns from the view that shows it only where the pointer is.
- **A card's record never changes, and no number is used twice.** An old number comes back only with its own card, by Undo or by a star that came as it was pushed out.
- **The shelf has at most ten cards and eight stars, newest first.** A card is pushed out only from a full shelf, and it's the oldest that's neither starred nor being compared.
- **A starred card goes only when it's deleted.** Deleting takes just that card, and only the Delete button's code can ask for it.
- **The card that comes back is the very one that was deleted,** with its number, record, colors and star, at its place by number. On a full shelf it pushes one out, as a new card would. Nothing else changes, not even the next pour's number, and a delete that's undone at once loses nothing. Only the Undo button's code can ask for that.
- **Undo is refused only if the card would be a ninth star, or its number isn't free.** A number isn't free if it's on the shelf, or hasn't been given out there. A refusal changes nothing.
- **A window makes again each of its changes that's missing from the shelf it's shown.** That covers the last minute's changes, unless what's saved has no receipts at all, or the change is to a new card that's missing too. If none is missing, it leaves the shelf alone. A pour that's made again gets the next number, and no change takes a starred card but a delete that names it. That a star, a delete or an Undo then has its effect, that the windows hear of each other's saves, and that they end up agreeing, are only tested.
- **Pressing Set up like this doesn't itself move a bead or the jar.** That the jar then glides to its place without jumping, and that the pegs are restored, are only tested.

The shelf's rules are proved for one change at a time, to the shelf that a tab has. That the page names the right card to delete, compare or bring back, and when the offer to undo ends, are only tested. So are saving the shelf, reading it back and sharing it between tabs, and those can break the rules: two windows can show one number on different cards until it settles, a window that closes too soon can lose its latest change, and damage to what's saved can lose a starred card or free a number again.

A claim says nothing about a step that panics, and indexes and `require` lines that aren't proved are checked at run time.

These are only tested. The first five are checked all through the world's tests, which include random meddling and rough laying, and through seven minutes of the show:

- No bead vanishes from the air. In any sixtieth of a second, none joins a pile from more than 20 links away from a bead that lies there, or from the bare base.
- The walls and the bottom hold. On every frame, no link reaches through them and no bead has crossed them, unless it's slipping.
- Every kick is given within 3 links of a bead's spot in the coil, or of the jar's bare bottom. In six whole pours, it's also within a link of a bead of the coil as that's drawn.
- The beads that are counted in the jar are drawn inside it, and under the rim. That's checked four times a second, and on coils that are fed at random.
- So is each pile's surface, from wall to wall. It's under 2 links above the highest bead nearby, and no bead is 3 above it. On average it's from 1.2 below those beads to 0.6 above, and where there are none it's the bare base.
- A kick adds just the push that its spark shows, in proportion to the stiffness, even while the jar slides and tilts.
- A snarl clears by itself, and the pour finishes. With the jar, the pegs and the hand put at random, and with the strand draped over the jar, it lasts under 10 seconds, slipping and all, and puts under 1,200 beads in flight.
- The chain stays in one piece. Neighbors are about a link apart in a quiet pour, and under 2.3 links apart through thirteen sessions of random meddling, after each of which it can all be laid back in, and twelve of rough laying.
- Laying gets going and keeps going, however the pointer moves. After a plain pour, with the jar standing still at any height and tilt, at least 100 beads are in the jar within 6 seconds of its start, and all 3,000 within 35. Laying that starts partway through a pour also finishes within 35 seconds. That's tried with brisk sweeps, and in 32 sessions with the jar set and the pointer moving at random.
- Once the chain is running in, the pointer shapes the coil. The hand keeps up with a sweep, and the beads pile up on the side where the pointer is held.
- A stiff chain climbs, a limp one doesn't, and a higher jar makes a taller arch. A wiggle is still there after 80 beads have run through it.
- In 16 rooms, the page asks for laying just as the pour gets its card. After 40 layings of any length, it offers a tug just as the jar is full. Twelve rounds of the show make twelve cards.
- In six sizes of phone and 24 windows drawn at random, the controls are below the floor's edge, and nothing runs through the counts. On those phones a finger can carry the glowing end over the jar, and no control or count moves as the words change. That's in Chromium, with one set of fonts.
- A new peg or pulley is put where it has room to come out. They push the chain aside, and each round's pile differs from the last.
- In any shape of window, the view draws back until every bead and peg is in sight. That's checked once a pour is over.
- Whatever a finger has hold of follows that finger alone, and other fingers are ignored until it lifts. The keys do the same as the mouse.
- A record agrees with a slow model through random meddling. Each kind of change is marked from bead 501 to bead 2,500, and Slow changes no figure of a plain pour.
- A pour with a comparison leaves just the same card as one without. The outline is drawn where that pour was, is in sight within three seconds in any shape of window, and can't be grabbed. In a view that has drawn back for it, the pointer still catches what's under it, and a held chain stays there however the views move.
- At any stage, Set up like this has just the effect that the controls would, and the show then keeps that setup.
- A pour during which a card is deleted and brought back leaves just the same card as one without. Undo leaves the comparison alone, keeps what another tab has done, and makes the show wait.
- On a phone, either way up, the offer is in sight and Tab reaches Undo, and the card that comes back is in sight with the focus. The offer's words are in a status, for a screen reader to announce, though no real one was tried.
- Saved cards read back as they were. A damaged one is noticed by its checksum.
- Windows that save together end up with one shelf, as if their changes had come in turn. That's tried in the page for 49 pairs of changes on a full shelf, and against a model in 300 sessions of two or three windows whose saves cross at random. The tests carry the saves across themselves. Two real windows of Chromium were tried once, outside the tests, and no other browser was.
- The picture has the jar, its stand, the arch, the piles, the pegs, the glowing end, the sparks, the magnifying glass and the afterglow, and the page's counts and figures follow the world. Nothing about the shaders or the controls is proved.

## Where it isn't physics

- Only the beads in flight are simulated. A pile is laid by a rule, in folds under the strand that feeds it, and its beads then keep their spots, even in a tilted jar. They overlap, as if the pile were a few strands deep, and a coil that would rise above the rim is packed flat just under it. The chain can pass in front of itself.
- The kick is given as a push along the jar's axis, and isn't worked out from the joints. Where the coil has worn down to the one strand that trails across the bottom, that strand kicks as hard as a deep coil does. The loose pile on the floor gives none.
- A peg draws back into the wall while the chain is laid in, when it pinches the chain or could, when chain is left hanging on it, and in a snarl.
- Beads land in order, so slack that reaches the floor early is counted as in flight until those ahead of it land.
- More than 520 beads in flight is a snarl. The hand lets go, all the pegs draw into the wall, and what they held falls in sight. The slack is then folded into the pile, in order, in a second or two, and the pegs come back out.
- A strand that's draped over the jar, with slack on the floor behind it, slips off the jar's front and falls past the glass. That begins only in a snarl, or once the jar is empty and the pour has stopped, and takes a few seconds unless you hold it there. If it has no slack on the floor it just hangs, with no glowing end, until it's moved or laid in.
- Lying slack shifts along the pile as it's folded in, since each bead goes to the next spot in the folds, and not to where it lay. Even in a plain pour that can be 60 links away. The folds turn back once they're 50 links to one side of the strand, and on every frame the tests check that no bead is sent 80. When a loop lands at once, beads can be seen to jump as much as 46 links along the pile.

## The code

It's all in site/src.

| | |
|-|-|
| ledger, kick | The rules, in whole numbers |
| yardstick | How the claims measure a bead, apart from the code |
| chain, ends, section | The whole chain, and how beads pass between the piles and the flight |
| flight, pile | Beads in the air, and beads at rest |
| jar, pegs, hand, grip, laying, flick | The things that act on the chain |
| world, camera, attendant | The room, the view of it, and playing by itself |
| recorder, pour, setup, dot | Watching a pour, and what's kept of it |
| shelf, archive, pours | The cards' rules, how they're saved, and the viewer's own shelf |
| journal, stamp | Making a change again when another window's save has replaced it |
| viewpoint | The view that's shown while comparing |
| picture/, threading | The shaders and the colors. Start with picture/scene.stet |
| app, session, panels, cards, readout, keys | The page |

The page uses Stet's look, its icons, the popover from widgets/menus and the sheet from widgets/dialog. It leaves out extra/data_table, since the shelf is ten pictures in a fixed order. It leaves out widgets/toasts, since the offer to undo is part of the shelf, can't be dismissed, and has words that follow the shelf. It leaves out extra/undo, which would put back the whole of an earlier shelf, and lose the pours since. It leaves out extra/zoomable and extra/gestures, since the view frames itself and every drag belongs to something in the room. It also leaves out widgets/tooltips and widgets/shortcuts, since each of its few controls has a visible label or a familiar icon and can be reached by Tab, and the picture's keys are held down as a mouse is, which a shortcut can't be.
