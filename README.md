# The Chain That Climbs

A chain of 3,000 colored beads pours out of a jar, and leaps into a standing arch on the way. It's a world in two dimensions, written in Stet and drawn in the browser by WebGPU.

Nothing draws the arch. The beads in the air only fall, hold on to their neighbors and bump into things, and the coil kicks each stiff little section as it's lifted. Each kick shows as a spark, and a magnifying glass follows them. Turn the stiffness down, and the same chain just slides over the rim.

    stet run     # builds it, and serves it at http://127.0.0.1:8080
    stet test    # runs the tests
    stet prove   # proves the claims

## What you can do

- **Start it.** Pull the glowing end over the rim and let go, or press Tug.
- **Set the jar.** Drag it up or down its stand, even while it pours. A higher jar makes a taller arch. Its tilt, under More, aims the stream.
- **Make a wiggle.** Brush across the arch, or press Flick. Near the top, the wiggle hangs almost still while the beads race through it. Slow shows it best.
- **Bend the chain.** Drag pegs and pulleys into its way. A pulley has a motor, and can fling the chain across the room. You can have eight in all, and one that's dropped below the floor's edge is put away.
- **Lay it back in.** Carry the end from the floor up over the jar, or press Lay it in, and move over the jar to shape the coil. The next arch sways as it follows those folds.

Left alone, it plays by itself, with a new arrangement each round. It waits 20 seconds after anything that you do, and stops rearranging once you've moved the jar or a peg. More has a switch for that, and three sets of colors.

## The rules

These are proved:

- **The beads keep their number.** Each is counted in exactly one place: the jar, the air or the floor. The three counts add up to 3,000, and are the numbers of beads that the two piles and the flight really hold.
- **They keep their order.** No bead is on the floor before one that's ahead of it, or out of the jar before one that's ahead of it. Lifting takes only a pile's top bead to that end of the flight, landing does only the reverse, and neither changes another bead's spot or its place in the line.
- **A bead joins a pile only from just above it.** At the moment when it's counted on the floor or in the jar, it's over that pile, and no more than 12 links above its surface or the bare floor. Working out where the surface is, and that beads do land, is only tested.
- **The coil kicks a section only if it's touching the coil while being lifted.** Its back end has to be no more than half a link above the surface, and its front has to be rising. A step gives at most one kick, right after a bead is lifted from the jar, and the kick changes no bead outside the section. Working out where the surface is, and where the beads are, is only tested.
- **A kick's strength is never negative, and never over half the section's speed,** beyond which the chain would get energy from nowhere. It isn't zero for a section that's touching and rising, unless the chain is limp or all but still. That's proved of the strength in whole numbers. Turning it into motion is only tested.

These are only tested:

- No bead vanishes from the air. In any sixtieth of a second, none joins a pile from more than 20 links above it. That's checked on every frame of the world's tests, which include random meddling, and through seven minutes of the show.
- A snarl clears by itself, and the pour finishes. With the jar, the pegs and the hand put at random, and with the strand draped over the jar, it lasts under 10 seconds and puts under 1,200 beads in flight.
- The chain stays in one piece. Neighbors are about a link apart in a quiet pour, and under 2.3 links apart through ten sessions of random meddling, after each of which it can all be laid back in.
- A stiff chain climbs, a limp one doesn't, and a higher jar makes a taller arch. A wiggle is still there after 80 beads have run through it.
- Pegs and pulleys push the chain aside, a coil fits under the rim however lopsided it's laid, and each round's pile differs from the last.
- The picture has the jar, its stand, the arch, the piles, the pegs, the glowing end, the sparks, the magnifying glass and the afterglow, and the page's counts and figures follow the world. Nothing about the shaders or the page is proved.

## Where it isn't physics

- Only the beads in flight are simulated. A pile is laid by a rule, in folds under the strand that feeds it, and its beads then keep their spots, even in a tilted jar. They overlap, as if the pile were a few strands deep. The chain can pass in front of itself.
- The kick is given as a push along the jar's axis, and isn't worked out from the joints. The loose pile on the floor gives none.
- A peg draws back into the wall while the chain is laid in, when it pinches the chain or could, when chain is left hanging on it, and in a snarl.
- Beads land in order, so slack that reaches the floor early is counted as in flight until those ahead of it land.
- More than 520 beads in flight is a snarl. The hand lets go, all the pegs draw into the wall, and what they held falls in sight. The slack is then folded into the pile, in order, in a second or two, and the pegs come back out.
- A strand that's draped over the jar, with slack on the floor behind it, slips off the jar's front and falls past the glass. That happens only in a snarl, or once the jar is empty and the pour has stopped.
- Lying slack shifts along the pile as it's folded in, since each bead goes to the next spot in the folds, and not to where it lay. Even in a plain pour that can be 60 links away. It's under 100 in the tests, and the most in a thousand random runs was 107. The only firm limit is the walls, which are 260 links apart in the room and 41 in the jar.

## The code

It's all in site/src.

| | |
|-|-|
| ledger, kick | The rules, in whole numbers |
| chain, ends, section | The whole chain, and how beads pass between the piles and the flight |
| flight, pile | Beads in the air, and beads at rest |
| jar, pegs, hand, grip, laying, flick | The things that act on the chain |
| world, camera, attendant | The room, the view of it, and playing by itself |
| picture/, threading | The shaders and the colors. Start with picture/scene.stet |
| app, session, panels, readout | The page |

The page uses Stet's look, its icons and the popover from widgets/menus. It leaves out extra/zoomable and extra/gestures, since the view frames itself and every drag belongs to something in the room. It also leaves out widgets/tooltips and widgets/shortcuts, since each of its few controls has a visible label and can be reached by Tab.
