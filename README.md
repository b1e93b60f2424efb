# The Goblin Shark’s Jaws

A goblin shark catches its prey by shooting its jaws out of its face. In this museum exhibit, a visitor snaps a see-through shark’s jaws at a floating sponge, and then rebuilds them to invent a stranger bite. It’s a web page of HTML and SVG, written in Stet.

## Try it

You need Stet, and Node 22.15 or later. Run this command, and open http://127.0.0.1:8080.

    stet run --watch

1. The caption says “Pull the green ring to bite. Drag any pivot or joint to rebuild the jaws.” Under the shark, Thrust is 269 mm.
2. Press Snap. The caption says “Snap!”, and then “Caught it! That’s 1 of the 6 dares. Pick another.”
3. Click the pink circle to the left of the shark’s eye, which shows the name “Ear pivot”, and press the Down arrow once. The first caption comes back, and Thrust is now 273 mm, with “+4 vs. goblin” under it.
4. Press Undo. The pivot moves back, and Thrust is 269 mm again, “on a full pull”.

To check a change, run `stet prove` and `stet test`. The tests need Chromium.

## What’s on the page

The shark is in a **tank**, whose edges are the **glass**. Under a stretchy skin, its jaws have these parts.

- Seven white **bars** are rigid, and stand for cartilage. Each has a slider for its length.
- Two green **bands** are elastic, and stand for ligaments. The **sling** shoots the jaws forward, and the **return** band draws them back. Each has sliders for its slack length and its strength, and a stronger band is drawn thicker.
- Three pink **pivots** fix bars to the head, and two green **pegs** fix the bands.
- Five **joints** go wherever the bars take them. They’re the hinge of the jaws, the knuckle in front of it, the heel behind it, and the two tips of the teeth.
- A **pin** is any pivot, peg or joint. Every pin can be dragged.

A **design** is the 23 numbers that give the pivots, the pegs, the bars’ lengths, the two jaws’ bends and the bands. An **edit** is any change to it. The **swing arm** is the bar from the Ear pivot to the hinge. It turns between two stops in quarter degrees, called **notches**, and its whole travel is the **stroke**. The jaws are only ever drawn at a notch, in a **pose** that’s worked out afresh from the design.

Pull back the green ring, or any bar, and let go for a **snap**, or press Snap for a **full pull**. A blue trail shows the path of the teeth, and the figures compare a full pull with the untuned goblin shark’s. There are six **dares** to win, and four **species** to start from, all with the same bands.

S snaps, Ctrl+Z undoes and Ctrl+Shift+Z redoes, with ⌘ for Ctrl on a Mac. Tab reaches the pins, the sponge and the ring. An arrow key drags a pin by 5 mm, and the jaws then ease to rest. The arrows also move the sponge and pull the ring, which Enter or Space lets go. Escape cancels a drag in the tank, and so does leaving the window or an interrupted touch.

## The rules

The first four rules come from the brief, SPEC.md. What’s **proved** holds for every input, but only of the model behind the picture. It’s only **tested** that the page draws that model and turns each drag, slider and button into the right edit, and that the model never crashes.

### 1. Bars keep their lengths

It’s proved that in every pose of every accepted design, each pivot is in its place, each jaw keeps its bend, and each bar is within a thousandth of a millimeter of its length, rounding included. It’s only tested that a notch or a bend is as many degrees as it says, since no proof looks inside a sine or a cosine.

### 2. The linkage never jumps to its mirror position

Only the knuckle and the heel could flip. It’s proved that in every pose each stays on its own side of the line from the hinge to its pivot, that a drag across that line is refused, and that a snap skips no notch. It’s also proved that the function which joins two bars refuses any that are within 4.9° of lying in line.

### 3. An edit that can’t be assembled is refused, with the offending bar marked

A design is accepted if it fits through its stroke, unless a drag breaks rule 2 or rule 8. One that doesn’t fit is refused at a notch that the swing arm would reach. A refusal changes neither the design nor its history. The offending bar can’t meet its partner, hits the glass, or is a lower jaw that’s crossed in mid-stroke or folds back. Of two partners, it’s the one that was changed, or else the one on the pivot. Two bars that reach each other always meet, if their other ends are at least 20 mm apart and they’re at least 5.1° from lying in line.

All of that is proved. It’s only tested that a drag which goes too far stays where it last fitted. So are the caption’s words, including the choice of “couldn’t reach” or “would jam”, and the bar that’s marked for a drag to a mirror position.

### 4. Undo restores exactly the previous bars, pivots and bands

Undo after any change gives the design from before it, and Redo the one from after it. A second Undo gives what the first would have without that change. After any number of Undos, as many Redos bring back the design and its whole history. All three are proved.

The rest is only tested, including what the third and later Undos show, since no claim can name extra/undo’s private list. The last 1,000 steps are kept, and a whole drag is one step. Another edit, a snap, a dare, Undo or Redo ends a drag where it is, as a step of its own. So with two fingers on two sliders, a step ends each time that the other finger moves.

### 5. The stroke runs between the stops, or until the teeth meet

The teeth meet when both tips are in line with the hinge, however long each jaw is.

It’s proved that an accepted design fits at every notch of its stroke, with every pin at least 15 mm from the glass. It’s also proved that the stroke ends short of a stop only where one more notch would cross the teeth, and that a snap is said to shut just when it gets that far at the front. Measuring the angle between the jaws is only tested.

### 6. An edit changes only what it names

A bar’s slider sets only that bar, and moving a pivot or a peg changes only that. Dragging a joint changes only the bars that end there, and for the teeth, their own jaw’s bend. A band’s slider takes just the values in its range and step, and sets only its own number. Tuning a band is never refused, and changes neither the stroke nor the pose at any notch. An accepted edit becomes the design on show.

All of that is proved. It’s only tested that a dragged pivot follows the pointer, that the bands’ ranges are the right ones, and that the resting pose, the snap, the trail’s dots, the figures and the dares follow the bands.

### 7. A press takes what it’s on

A press on a drawn pin takes it, and where pins overlap, the nearest middle wins. Any other press on the drawn sponge takes the sponge, even where a bar crosses it. Elsewhere a press takes the pin or sponge in reach with the nearest middle. If no pin is in reach, a press on a bar beside the sponge is left to the bar. That choice is proved, given what’s under the pointer.

Finding what’s there is only tested, and so is the rest of this rule. A pin’s reach is 26 mm, or 50 mm in a window up to 640 px wide, and the sponge’s is 44 mm. A tie goes to the one on top, so a joint beats a peg, a peg beats a pivot, and any pin beats the sponge. Between two of a kind, the later in the Tab order wins. The name on show and the focus go with the choice.

### 8. A joint never runs from the pointer that holds it

The swing arm stays at its notch while a joint is held, wherever the jaws rest. Allowing for where it was grabbed, a knuckle or a heel stays within 2 mm of the pointer. The hinge only slides along the swing arm, and a jaw bends only from 0° to 70°. So the hinge and the teeth get as near as they can, and no move leaves them farther away than if they’d stayed put.

A move that a joint can’t follow is refused, and the caption says why. That happens if the teeth would cross before the held notch, if a knuckle or a heel would need a bar under 40 mm or over 420 mm, or if its bars are so nearly in line that no whole lengths get it there.

The notch and the 2 mm are checked on every move. It’s proved that a move is accepted just when it passes that check and can be assembled without a flip. The rest of this rule is only tested.

### 9. The sponge is picked up from where it’s drawn

That holds even in the mouth, or while it drifts home after a bite. It can be dragged anywhere, and where it’s let go becomes its home, at least 40 mm from the glass. Escape sends it back to its old home. This is only tested, and a grab in mid-drift was only tried by hand, since the tests’ browser skips the drift.

### 10. Scrolling never changes the jaws

A finger on a slider changes nothing until it goes sideways or lifts, so a swipe that scrolls leaves the sliders, the marks, Undo and Redo as they were. If the browser takes over a drag that has begun, the drag is taken back. This is only tested, with Chromium’s emulated touch.

### 11. A bite that touches the sponge is never called a miss

The teeth, the jaws and the cheek bar count, as wide as they’re drawn. The sponge counts as round, with a radius of 26 mm, and each row of teeth as solid. The sponge is soft, so teeth sink into it, and only the middle of one of those bars dents it. The verdict is the first of these that applies.

1. If a bar dents the sponge while it’s between both jaws, it’s carried along. The jaws may brush it on the way, so long as no earlier dent is over 18 mm.
2. If the jaws shut round it without denting it, it’s caught.
3. If anything touches it, the first touch carries it along if it’s between both jaws, and otherwise knocks it away.
4. Otherwise it’s missed, and the caption gives the least gap, to within 3 mm.

A sponge that’s carried along is caught if the jaws close enough to squeeze it, and otherwise slips out.

It’s proved that in every frame of a miss, the measured gap is above zero and no less than the one that’s given. The rest is only tested, including the measuring, and that the teeth cost no catch that the bars alone would make.

### 12. A feeble snap is cut short

A snap ends at the last notch that it reaches within 2,000 ms of the shark’s time, at any playback speed. If that’s short of the front, it hasn’t shut, and the figures and the sponge go by the shortened snap. The jaws then ease to rest, which may be farther forward. It’s proved that no snap lasts longer, and the rest is only tested.

### 13. Jaws that never shut are given a reason

Under “Shuts never”, the page says “The teeth can't meet” if the stroke ends at the front stop. Otherwise it says “The sling doesn't pull” if the jaws don’t move after a full pull, or else “The sling runs out”. It’s proved that a snap gets a reason just when it doesn’t shut, and which one. It’s only tested that the page judges a full pull and uses those words.

### 14. Make it shut changes exactly one length, and a full pull then shuts

A button named Make it shut appears under that reason. Of the seven bars and two bands, its search finds the one that needs the fewest millimeters to give an accepted design that shuts. A tie goes to the first slider, and then to the shorter length. That’s proved, and so is that it finds nothing only when no one length will do.

What the page then does is only tested. The change is one step to undo. Its slider lights up with its bar or band until the next action, not counting pointing, scrolling or the Tab key. When the button goes, the focus stays on its figure. If no length will do, nothing changes, no bar is marked, and Redo is kept.

It’s only measured that the answer comes within a second. The slowest known search takes 0.3 s as WebAssembly, against 0.95 s as JavaScript. To time it, run `stet profile site/src/figures.tests --only longest`.

### 15. Choosing a species always works, and the jaws glide into it

Loading jaws that fit, once any drag has ended, gives exactly those. It’s one step to undo, or none if they were there already. The picture follows in a **glide**, which ends on those jaws. No number goes back or past its new value, and every frame is an accepted design, so rules 1 and 2 hold in it. No part waits unless the design that’s due can’t be assembled. All of that is proved.

The rest is only tested, including that each species fits. The figures, the address and Copy link give the species at once. The jaws, the skin, the trail and the sliders move steadily for half a second at any playback speed, and the jaws turn from wherever they are to their new rest. Parts that wouldn’t fit wait while the others go on, which never happens between two species. Nothing else glides, and there’s no glide if the device asks for reduced motion.

An edit, a grab in the tank, the ring’s arrow keys, Snap, a dare, Undo, Redo or another species ends a glide, and then acts as if it had finished. The sponge’s arrow keys leave it running, and so does choosing the same species again.

### 16. The skin covers the bars and the bands

Each has a sleeve of skin, wherever it goes. It’s proved that a sleeve is wider than a bar, and than a band with its waves, however strong or slack that is. It’s only tested that each is drawn inside its sleeve. The shapes of the head and the loose skin, and the styles, have only been looked at.

### 17. The address holds the design

A reload keeps the design, and Copy link shares it. A link has the 23 numbers with the bands’ four last, and one without those four opens with the species’ bands. A value that its slider can’t give makes a link damaged. A link that’s damaged, or whose jaws won’t fit together, is replaced by the goblin shark’s, with a notice that says which, and no bar is marked. This is only tested.

### What else is only tested

Tests alone cover the bands’ pull and thickness, the speeds, the trail, that every dare can be won, and that no pull of an unchanged species wins any dare but the first. Three long random visits compare the page with a plain list of designs after each step, and other tests use every shortcut and control in the middle of a drag.

## Limits

- Stet’s pages are experimental, and this one has been tried only in Chromium. It needs WebAssembly, and without that it stays blank, with no message.
- A glide from an invention can jump, since parts that waited catch up in one frame. No proof limits the wait or the jump, and the teeth have been seen to move 319 mm.
- A pin that’s grabbed in mid-glide jumps to its place in the species, and then moves at that distance from the pointer.
- A reload clears the dares and the history, and so loses an invention that was left for a species. After twenty or so rapid edits, as under a held key, the address can be 0.4 s behind, so a reload can lose the last few.
- Make it shut can take over a second on a slow device. It took 1.8 s with the processor slowed four times.
- The keyboard’s focus can be out of sight. In a narrow window, a slider can take it from behind the tank. With the Skin slider at 100, a focused pin’s ring and name all but vanish, though the pin still moves.
- The model is a flat toy, and not anatomy. Its masses and bands were chosen to give the 3.1 m/s that Nakaya and others reported from film in 2016. Bars pass over each other and the head as if on separate layers.
- The sponge feels the jaws only during a snap, and doesn’t slow them. If the drawn-back jaws already overlap it, it’s touched as soon as they’re let go.
- The facts under “The real shark” are unchecked.

## The code, in site/src

| Part | Files |
|-|-|
| Designs and edits | geometry, design, pose, linkage, edits, joints, refusals, workshop (the history), rescue, glide, species, recipe (a link’s numbers) |
| The rest of the model | bands, snap, motion, teeth, flesh, bite, dares, aim (what a press takes) |
| State | bench (the design), exhibit (the moving jaws), prey (the sponge), display (the skin and the open tab), sharing (the address) |
| Input | actions (clicks and keys), hand (gestures), sight (what’s under a pointer) |
| The picture | tank, water, skin, skeleton, pins, ring, trail, sponge, svg |
| Around the picture | app, caption, controls, figures, setting_list, slider, panel, dare_list, gallery, about |
| Tests of the whole page | visit.tests (the random visits), gliding.tests |
| Helpers for tests | acting.tests (opens and works the page), reading.tests (reads it back), samples.tests (designs) |

Any other .tests or .css file goes with the .stet file of the same name.

Of Stet’s ready-made parts, the page uses the look, icons, tabs, toasts, shortcuts and extra/undo. It leaves out tooltips, since a pin’s name has to appear at once and travel with it under a finger. It also leaves out extra/zoomable, whose dragging and arrow keys would compete with the pins’.
