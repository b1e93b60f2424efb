# The Goblin Shark’s Jaws

A museum exhibit in a web page: a see-through goblin shark whose jaws are a slingshot of seven rigid bars and two elastic bands, under a stretchy skin. It’s HTML and SVG, written in Stet. Stet’s pages are experimental, and this one has been tried only in Chromium.

    stet run --watch    # serves it, and needs Node 22.15 or later
    stet test           # the tests that drag need Chromium
    stet prove

## Using it

- **Bite.** Pull the green ring back and let go, or press Snap. The sponge can be dragged anywhere.
- **Rebuild.** Drag a pivot, a peg or a joint, or move a bar’s slider. The hinge only slides along the swing arm, and a jaw bends from 0° to 70°, so the hinge and the teeth get as near to the pointer as they can. The blue ghost trail shows the path of the teeth, and the figures compare a full pull with the goblin shark’s.
- **Tune.** Each band has a slider for its length when slack, and one for its strength. A stronger band is drawn thicker. Every species has the usual bands, and “vs. goblin” means the untuned goblin shark.
- **Rescue.** Under “Shuts never” is the reason, and a button, Make it shut. The slider that it changes lights up, with its bar or band, until your next action. Pointing, scrolling and the Tab key don’t count. When the button goes, the focus stays on its figure.
- **Go further.** There are six dares, and three invented species to start from. The address holds your design, so a reload keeps it and Copy link shares it. After twenty or so rapid edits, as under a held key, the address can be up to 0.4 s behind. A reload clears the dares and the history.
- **Glide.** The jaws glide into a species that you choose, in half a second at any playback speed, with their skin, their trail and the sliders. The figures, the address and Copy link give the species from the first moment. An edit, a grab in the tank, Snap, a dare, Undo, Redo or another species ends the glide, and then acts as if it had finished. The ring’s arrow keys count as a grab, and the sponge’s don’t. Choosing the same species again leaves its glide running. There’s no glide if your device asks for reduced motion, and nothing else glides.
- **Links.** A link has 23 numbers, with the bands’ four last, and one of 19 opens with the usual bands. A value that its slider can’t give makes a link damaged. A link that’s damaged, or whose jaws won’t fit together, is replaced by the goblin shark’s, with a notice that says which, and no bar marked.
- **Keys.** S snaps. Ctrl+Z undoes and Ctrl+Shift+Z redoes (⌘ on a Mac). Escape cancels a drag in the tank, and so does leaving the window or an interrupted touch. Tab to a pivot, a joint or the sponge, and the arrow keys move it. They pull the ring too, and Enter or Space lets it go.

## The rules

A design is the 23 numbers that give the pivots, the bars’ lengths, the jaws’ bends and the bands. It’s accepted if it can be assembled. The swing arm turns in quarter degrees, called notches, and its whole travel is the stroke. The jaws are only ever drawn at a notch, in a pose that’s worked out afresh from the design. A pin is a pivot, a peg or a joint.

The proofs are about the model behind the picture. That the page draws that model, and turns each drag, slider and button into the right edit, is only tested.

**Bars keep their lengths.**
- Proved: in every pose of every accepted design, each pivot is in its place, each bar is within a thousandth of a millimeter of its length, and each jaw keeps its bend. That includes rounding.
- Only tested: that a notch or a bend is the number of degrees that it says, since no proof looks inside a sine or a cosine.

**The linkage never jumps to its mirror position.**
- Proved: the two joints that could flip, the knuckle and the heel, never do. In every pose of every accepted design, each stays on its own side of the line from the hinge to its pivot. Dragging either across that line is refused. A snap skips no notch.
- Proved of the function that joins two bars: it refuses any that would be within 4.9° of lying in line.

**The stroke runs between the stops, or until the teeth meet.** They’re taken to meet when both tips are in line with the hinge, however long each jaw is.
- Proved: an accepted design fits at every notch of its stroke, with every pin at least 15 mm from the glass. The stroke ends short of a stop only where one more notch would cross the teeth. A snap is said to shut just when it gets that far at the front.
- Only tested: measuring the gape, by which the teeth are judged to have crossed.

**An edit that can’t be assembled is refused, with the offending bar marked.** Of two bars that can’t meet, that’s the one that was changed, or else the one on the pivot. A drag that goes too far stays where it last fitted.
- Proved: a refused edit changes neither the design nor its history.
- Proved: a design that fits through its stroke is accepted, unless a dragged joint would leave the pointer, as below. A design is refused only at a notch that the swing arm would reach, where the bar that’s named can’t meet its partner, hits the glass, or is a lower jaw that’s crossed in mid-stroke or folds back. Two bars that reach each other always meet, if their other ends are at least 20 mm apart and they’re at least 5.1° from lying in line. Which of the two is named is proved too.
- Only tested: the words of a refusal, including whether it says “couldn’t reach” or “would jam”, and which bar is marked for a drag to a mirror position.

**A press takes what it’s on.** On a pin as it’s drawn, it takes that pin, or where pins overlap, the one whose middle is nearest. Any other press on the drawn sponge takes the sponge, even where a bar crosses it. Elsewhere it takes the pin or sponge with the nearest middle, of those in reach. A pin’s reach is 26 mm, or 50 mm in a window up to 640 px wide, and the sponge’s is 44 mm. If no pin is in reach, a press on a bar beside the sponge takes the bar. **In a tie, the one that’s drawn on top wins.** So any pin beats the sponge, a joint beats a peg, and a peg beats a pivot. Between two of a kind, it’s the later in the Tab order.
- Proved: of the pins and the sponge that a press is on or in reach of, none has a better right than the one that’s chosen. One is always chosen, unless the press is left to a bar.
- Only tested: finding those, which the browser does, and the tie. So is that the name on show and the focus go with the choice.

**An edit changes only what it names.**
- Proved: a slider sets its own bar’s length, and moving a pivot changes only that pivot. Dragging a joint changes only the bars that end there, and for the teeth, their own jaw’s bend. None of those changes a band. An accepted edit becomes the design on show.
- Only tested: that a dragged pivot follows the pointer.

**A joint never runs from the pointer that holds it.** Wherever the jaws rest, the swing arm stays at its notch while a joint is held. A knuckle or a heel stays within 2 mm of the pointer. The hinge and the teeth get as near as they can, and no move leaves them farther from it than if they’d stayed put. A joint that can’t follow stays where it last could, with a bar marked, and the caption says why. That happens if the teeth would cross before the swing arm got to that notch, if a knuckle or a heel would need a bar under 40 mm or over 420 mm, or if its bars are so nearly in line that no whole lengths get it there. An arrow key is a drag of 5 mm, after which the jaws ease to rest. “The pointer” allows for where on the joint it took hold.
- Checked on every move: that the notch is still in the stroke, and that a knuckle or a heel is within 2 mm. It’s proved that a move is accepted just when it passes that check, and can be assembled without a flip.
- Only tested: that no other lengths would have got it there, the reason that’s given, that the hinge and the teeth never move away, and that the page keeps the jaws at that notch. The tests hold each species at both ends of its stroke, and in between.

**The sponge is picked up from where it’s drawn,** even in the mouth or while it drifts home. Where it’s let go becomes its home, at least 40 mm from the glass. Escape sends it back to its old one.
- Only tested: grabbing it in the mouth and where it’s been knocked. The tests’ browser skips the drift, so a grab in the middle of that was only tried by hand.

**Scrolling never changes the jaws.** A finger on a slider changes nothing until it goes sideways or lifts. So a swipe that scrolls leaves every slider, the marks, Undo and Redo as they were. If the browser takes over a drag that has begun, the drag is taken back.
- Only tested, with Chromium’s emulated touch: swipes up, down and aslant from all twelve sliders, a tap, and a sideways drag.

**Tuning a band is never refused, and never changes a bar, a pivot or the stroke.**
- Proved: all of that, and that no pin is anywhere else at any notch. Setting a band’s length or strength takes just the values in its slider’s range and step, and leaves the other three.
- Only tested: that those ranges are the right ones, and that the resting pose, the snap, the trail’s dots, the figures and the dares follow the bands.

**A bite that touches the sponge is never called a miss.** The teeth, the jaws and the cheek bar count, as wide as they’re drawn. The sponge counts as round, with a radius of 26 mm, and each row of teeth as solid. A sponge that’s touched between both jaws is caught or slips out. Any other touch knocks it away, unless the jaws only brush it and go on to get it into the mouth. A miss gives the least gap, to within 3 mm.
- Proved: in every frame of a miss, the gap that’s measured is above zero, and no less than the one that’s given.
- Only tested: measuring that gap, and that the one given is the least. Both are compared with the outlines that the page draws, for 3,000 sponges and six designs. Also tested are which verdict a touch gets, and that the teeth cost no catch that the bars alone would make.

**A feeble snap is cut short.** It ends at the last notch that it reaches within 2,000 ms of the shark’s time, whatever the playback speed. If that’s short of the front, it hasn’t shut. The figures and the sponge go by the shortened snap. The jaws then ease to rest, which may be farther forward.
- Proved: no snap lasts longer than 2,000 ms.
- Only tested: that none is cut short sooner.

**Jaws that never shut are given the first reason that applies.** “The teeth can't meet” if the stroke ends at the front stop, “The sling doesn't pull” if the jaws don’t move after a full pull, and otherwise “The sling runs out”.
- Proved: there’s a reason just when the snap doesn’t shut, and it’s the first that applies.
- Only tested: its words, and that it’s given the snap from a full pull.

**Make it shut changes exactly one length, and a full pull then shuts.** Of the seven bars and two bands, it takes the one that needs the fewest millimeters. In a tie that’s the first slider, and then the shorter length. It’s one step to undo. If no one length will do, nothing changes, no bar is marked, and Redo is kept.
- Proved of the search: what it finds differs in exactly one length, is accepted, and shuts on a full pull. No other such design is nearer or wins the tie, and it finds nothing only when there’s none.
- Only tested: what the button does with the answer, including the caption, the light, the focus, Undo and Redo.
- Only measured: that it answers within a second. The slowest design that a hunt found took 0.3 s. The search runs as WebAssembly for that, since it took 0.95 s as JavaScript. To time it, run `stet profile site/src/figures.tests --only longest`.

**Undo restores exactly the previous bars, pivots and bands.** A whole drag is one step, and the last 1,000 steps are kept. Another edit, a snap, a dare, Undo or Redo ends a drag where it is, as a step of its own. So if two fingers are on two sliders, a step ends each time that the other one moves.
- Proved, whatever came before: Undo after a change gives back the design from before it, and Redo the one from after it. A second Undo gives what the first would have without that change. After any number of steps have been undone, as many Redos bring back the design and its whole history.
- Only tested: where a step begins and ends, the designs that the third and later Undos show, and that the 1,000th is the last. extra/undo keeps its list private, so a claim here can’t name it. The tests compare it with a plain list, and walk through histories of 999 to 1,002 steps.

**Choosing a species always works, ends on exactly that species, and is one step to undo,** whether or not its glide finished. Choosing the one that’s on show is no step.
- Proved, from any design and history, once any drag has ended: loading jaws that fit is never refused, gives exactly those, and adds one step, or none if they were there already. The way that a glide follows ends on exactly those jaws.
- Only tested: that each of the four species fits, and that its button ends any drag and loads it before the glide starts. So is that the page stops gliding after half a second and then shows the species, and that whatever ends a glide sooner acts as it would have afterward.

**In a glide, each number moves only toward its new value.** The numbers move together at a steady pace, and the jaws turn from wherever they are to the species’ resting pose. A design on the way from an invention may be one that can’t be assembled, and that’s never drawn. The pivots, bars and bends that wouldn’t fit then wait while the rest go on, and jump to catch up once they can.
- Proved: from one frame to the next, none of the 23 numbers goes back or past its new value. Each frame is an accepted design, so the rules above about lengths and mirror positions hold in it. Nothing waits if the design that’s due at that moment fits. No proof limits how long a part waits, or how far it then jumps.
- Only tested: the pace, the jaws’ turning to rest, that nothing waits between two species, that the rest go on while some wait, and that the skin, the trail and the sliders follow. So is reduced motion.

**The skin covers the bars and the bands.** Each has a sleeve of skin, wherever it goes.
- Proved: a sleeve is wider than a bar, and than a band with its waves, however strong or slack it is.
- Only tested: that each is drawn inside a sleeve. That’s read back from the drawing during a snap, for each species, for pegs in odd places, for the strongest bands and for generated designs. So is a stronger band’s being thicker.
- Only looked at: the shape of the head and the pouches, and the styles.

No proof says that the model never crashes. That’s only tested, and so are the bands’ pull, the speeds, the trail, the links, that every dare can be won, and that no pull of an unchanged species wins any but the first.

To test the page, three random visits compare it with a plain list of designs. After each step they read back the pivots, the lengths, the bends, the bands’ sliders, the side that each joint is on, the marked bar, and whether Undo, Redo and Make it shut are offered. Other tests use every shortcut and every control in the middle of a drag.

## Limits

- **A glide from an invention can jump.** Parts that had to wait catch up in one frame, and the teeth have been seen to move 319 mm. A glide between two species never does.
- **A pin that’s grabbed in mid-glide jumps to its place in the species,** since a grab ends the glide. It then moves with the pointer, at that distance from it.
- **A reload keeps only the design on show.** An invention that you’ve left for a species is only in the history, and is lost with it. A reload straight after a long run of key presses can lose the last few.
- **Make it shut can take over a second on a slow device.** The longest search took 1.8 s with the processor slowed four times.
- **The page needs WebAssembly.** Where that’s turned off, it stays blank, with no message.
- **The keyboard’s focus can be out of sight.** In a narrow window, a slider can take it while it’s behind the tank. With Skin at 100, a focused pin’s ring and name all but vanish, though the pins can still be moved.

## What the model leaves out

It’s a flat toy, and not anatomy. The masses and the usual bands were chosen to give the 3.1 m/s that Nakaya and others reported from film in 2016. Bars pass over each other and the head as if on separate layers. The sponge feels the jaws only during a snap, and doesn’t slow them. One that the drawn-back jaws already overlap is touched as soon as they’re let go.

The facts under “The real shark” are unchecked.

## The code, in site/src

| Part | Files |
|-|-|
| The rules | geometry, design, pose, linkage, edits, workshop, flesh, rescue, glide, aim |
| The rest of the model | bands, snap, motion, teeth, bite, dares, species, recipe |
| State and input | bench (the design), exhibit (the moving or gliding jaws), prey, sight, hand, commands, sharing |
| The picture | tank, water, skin, skeleton, pins, ring, trail, sponge, svg |
| Around it | app, caption, controls, figures, range, lengths, panel, dare_list, gallery, about |

Of Stet’s parts, it uses the look, icons, tabs, toasts, shortcuts and extra/undo. It leaves out tooltips, since a pin’s name has to appear at once and travel with it under a finger, and extra/zoomable, whose dragging and arrow keys would compete with the pins’.
