# Reviews

Bugs 1 to 5 below have been fixed, and so has the scroll that changed a slider. README.md gives the other questions under “Limits”.

## 2027-01-08, of 2888ebe

Three bugs, all in taking hold of things in the tank. None loses work that Undo can't bring back. Places are in the tank's millimeters.

### Bugs, worst first

**1. On a phone, a finger on the sponge or a peg rebuilds the jaws instead.** Use a touch screen of 390×800.
- Input: choose Harpoon, put a finger on the middle of the sponge, and drag it 15 px to the right.
- Right: the sponge moves and the design doesn't. README.md says that the sponge can be dragged anywhere.
- Seen: the sponge stays. Upper jaw goes from 129 to 174 mm, and its bend from 10° to 6°. Most of the sponge is in plain sight, but a touch on 96% of it takes the upper teeth. With a mouse at 1440×900, its middle takes them too.
- A sponge that's dropped on the goblin shark's knuckle has no point at which a finger can pick it up again.
- A peg does the same. Choose Uppercut, set Sling length to 200, and drag the middle of the Sling peg 15 px down. The peg stays, while Hanger goes from 203 to 222 and Cheek bar from 181 to 169. The knuckle is 43 mm away.

**2. With a short sling, a dragged hinge runs away from the pointer.**
- Input: choose Harpoon, set Sling length to 150, and let the jaws settle. Drag the Jaw hinge straight up by 80 mm, from (834, 329) to (834, 249).
- Right: it ends no more than 80 mm from the pointer. README.md says that the hinge and the teeth get as near to the pointer as they can, and never move away from it.
- Seen: it goes backward and a little down, to (703, 335), which is 157 mm from the pointer. Nothing is refused. The goblin shark with the same sling ends 109 mm away, and the Harpoon with a sling of 200 ends 110 mm away.

**3. A sponge that has been knocked away leaps out from under the pointer that grabs it.**
- Input: with the goblin shark at Slow, drag the sponge to (930, 340) and press Snap. About two seconds later, while it lies at (1019, 346), grab it and drag it 100 mm down.
- Right: it stays under the pointer, and ends at (1019, 446).
- Seen: it jumps to (930, 340) at the press, stays 89 mm from the pointer for the whole drag, and ends at (930, 440).

### For the owner to decide

- **Is a glide that jumps good enough?** README.md allows it, and no claim limits the jump. Open `?jaws=560-190-499-285-428-460-747-124-170-454-175-139-199-130-217-127-202-22-9` and choose Uppercut: the upper teeth move 319 mm in one frame. One edit can be enough. With the Ear pivot at (479, 120), choosing Goblin shark moves the lower teeth 82 mm in a frame. Of 2,000 random inventions each, a joint jumped over 60 mm in 1 after one edit, in 26 after eight, and in 92 after thirty.
- **Should a scroll that starts on a slider change the design?** On a phone the sliders lie between the tank and the gallery. A swipe straight up that began on Lower jaw's track scrolled the page, and also set that bar from 265 to 146 mm. Undo is offered.
- **Should an invention survive a reload?** After choosing a species it's only in the history, which a reload clears. A reload straight after 60 quick key presses also lost the last three. README.md allows both.
- **Must "Make it shut" answer within a second on a slow device?** The incurable design in the test of the longest searches took 0.4 s here, and 1.8 s with the processor slowed four times.

### What was tried, and held

The built site was driven in Chromium, by mouse, keys and emulated touch.
- The glide ticket's cases, and a key or a held slider in mid-glide. In four glides that were read at every frame, no slider went back and each bar was drawn at its length.
- A random visit of 250 steps, with drags, snaps, species and cures. In 3,777 frames no bar changed its length and no joint was mirrored. Undo and Redo gave back the pivots and the sliders after each of 122 drags.
- Dragging the knuckle and the heel to their mirror positions, dragging out of the tank, Escape in a drag, and sliding into a refusal. Undo after 1,005 edits showed the right design at each of its 1,000 steps.
- Empty, cut, overlong and unfit links, leaving in mid-glide and coming back, and a double click on "Make it shut" with the network off.
- In the model, 8,000 inventions of 1 to 30 edits, each through its stroke, a snap and a glide. Nothing panicked, and jaws that were said to shut were never more than 3° open.

## 2027-01-08, of 7cc71d4

A second review of the same code, which looked where the first didn't. It found one new bug, and more cases of the first review's bug 2. Neither loses any work. The first review's bugs and questions still stand.

### Bugs, worst first

**4. Teeth go through the middle of the sponge, and the caption says that they missed.**
- Input: on a fresh page, pull the ring back 65 mm, from (445, 622) to (380, 622), and let go. It's plainest at Very slow.
- Right: a sponge that the teeth go through is caught, slips out or is knocked away. A miss is meant to say how far short the teeth fell, as sponge.tests puts it, and README.md doesn't say that the drawn teeth don't count.
- Seen: the front upper teeth rake across the sponge, and pass within 1 mm of its middle. Its radius is 26 mm. It doesn't move, and the caption says "Missed by 13 mm." Pulls of 48 and 72 mm also go through it, and get the same words. So a visitor's first bite can do it.
- A full pull does it too. Set Lower jaw to 200 and press S: "Missed by 13 mm." Or choose the dare "Just out of reach", set Upper jaw to 190 and press S: "Missed by 17 mm." In both, a tooth comes within 4 mm of the sponge's middle.

**5. The heel and the knuckle leave the pointer too, and a long sling does it as well as a short one.** This widens bug 2. README.md owns up only to the hinge, and only when the jaws rest forward. Let the jaws settle before each drag.
- Input: choose Uppercut and set Sling length to 200. Drag the Heel 81 mm, from (564, 279) to (524, 349).
- Right: it stays under the pointer, or the edit is refused and it stays where it last fitted. README.md says that a dragged joint follows the pointer, and excuses only the hinge and the teeth.
- Seen: it ends at (447, 285), which is 100 mm from the pointer, and nothing is refused. With the keys, each press of the down arrow moves that heel about 3 mm left and under 2 mm down.
- With the goblin shark and Sling length 450, the jaws rest at the back. Drag the Knuckle from (577, 287) to (512, 367), and it ends at (551, 401), 52 mm from the pointer. Or drag the Jaw hinge 100 mm straight up from (422, 298), and it goes forward to (509, 291), 127 mm from the pointer.

### For the owner to decide

- **Must the page open in a browser that has WebAssembly turned off?** It stays blank, with no message, though README.md names WebAssembly only for "Make it shut". To see it, start Chromium with `--js-flags=--jitless`.
- **May the keyboard's focus be out of sight?** In a window of 600×800, focus the last dare and press Shift+Tab. Ten of the eleven sliders take the focus while they're wholly behind the tank. And with Skin at 100, a focused pin's ring and name all but vanish, while the pins can still be dragged.

### What was tried, and held

The built site was driven in Chromium, by mouse, keys and emulated touch. The searches for inputs used a copy of the model in Python, and each case above was then seen in the page.
- 450 random inventions, opened by their links. All four figures matched the copy's. Of the 239 that never shut, "Make it shut" cured 186. Each cure changed one length, shut in the page and in the copy, and was taken back by one Undo. The other 53 said that there's no cure, which I didn't check.
- In the copy, 6,000 inventions against the dares' sponges. None slipped out of jaws that shut, and the trail was never over 5 mm from the teeth's path. No unchanged species catches the sponge of dare 2, 5 or 6, from any pull.
- The browser's Back button after an edit, after a species and in mid-glide, with and without its page cache. The design came back exactly.
- Links with a fragment, other parameters, encoded dashes, bad encoding, a full stop or a huge number, and Copy link with no clipboard API.
- Shortcuts from a slider, from a button that has just been disabled, with a capital S and with a Russian layout. Key presses after a refusal, grabbing a marked bar, and a second mouse button in a drag.
- Twelve window sizes from 320×568 to 2560×1440, none of which scrolled sideways. Memory stayed level through 100 rounds of a species, a snap and a cure.
