# The Goblin Shark’s Jaws

A museum exhibit in a web page: a see-through goblin shark whose jaws are a slingshot of seven rigid bars and two elastic bands, under a stretchy skin. It’s HTML and SVG, written in Stet. Stet’s pages are experimental, and this one has been tried only in Chromium.

    stet run --watch    # serves it, and needs Node 22.15 or later
    stet test           # the tests that drag need Chromium
    stet prove

## Using it

- **Bite.** Pull the green ring back and let go, or press Snap. The sponge can be dragged anywhere.
- **Rebuild.** Drag a pivot, a peg or a joint, or move a bar’s slider. The blue ghost trail shows the path of the teeth, and the figures compare a full pull with the goblin shark’s.
- **Go further.** There are six dares, and three invented species to start from. The address holds your design, so a reload keeps it and Copy link shares it. A reload clears the dares and the history.
- **Keys.** S snaps. Ctrl+Z undoes and Ctrl+Shift+Z redoes (⌘ on a Mac). Escape cancels a drag in the tank. Tab to a pivot, a joint or the sponge, and the arrow keys move it.

## The rules

The swing arm turns in quarter degrees, called notches, and the jaws are only ever drawn at a notch. Each pose is worked out afresh from the design.

**Bars keep their lengths.** Proved: in every pose of every accepted design, each pivot is in its place and each bar is within a thousandth of a millimeter of its length, rounding included.

**The linkage never jumps to its mirror position.** Proved: the two joints that have one, the knuckle and the heel, are on the same side of their two bars’ ends in every pose of every accepted design, and a snap is worked out for every notch on its way. Only tested: those bars stay about 5° from lying in line, and dragging a joint across that line is refused.

**An edit that can’t be assembled is refused, with the offending bar marked.** A design has to fit through its whole stroke, which runs between the stops or until the teeth meet. It also has to stay in the tank. Proved: an accepted design fits at every notch of its stroke, and a refused edit changes neither the design nor its history. Only tested: that good designs are accepted, and which bar is marked. Of two bars that can’t meet, it’s the one that was changed, or else the one on the pivot. A drag that goes too far stays where it last fitted.

**Undo restores exactly the previous bars and pivots.** A whole drag is one step, and the last 1,000 steps are kept. Proved: whatever came before, Undo after a change gives back the design from before it, and Redo the one from after it. Only tested, against a plain list of designs: longer runs of Undo and Redo.

It’s also proved that a slider’s edit changes no other bar and no pivot, and that moving a pivot changes no bar.

The proofs are about the model, and about calls that return. That the page draws that model and sends it the right edits is only tested, and so are the bands, the speeds, the trail, the sponge, the links and that every dare can be won. The skin’s shape has only been looked at.

## What the model leaves out

It’s a flat toy, and not anatomy. The masses and bands were chosen to give the 3.1 m/s that Nakaya and others reported from film in 2016. Bars pass over each other and the head as if on separate layers. The sponge feels the jaws only during a snap, and doesn’t slow them.

## The code, in site/src

| Part | Files |
|-|-|
| The rules | geometry, design, pose, linkage, edits, workshop |
| The rest of the model | bands, snap, motion, bite, dares, species, recipe |
| State and input | bench (the design), exhibit (the moving jaws), prey, hand, commands, sharing |
| The picture | tank, water, skin, skeleton, pins, ring, trail, sponge, svg |
| Around it | app, caption, controls, figures, lengths, panel, dare_list, gallery, about |

Of Stet’s parts, it uses the look, icons, tabs, toasts, shortcuts and extra/undo. It leaves out tooltips, since a pin’s name has to appear at once and travel with it under a finger, and extra/zoomable, whose dragging and arrow keys would compete with the pins’.
