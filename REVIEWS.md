# Reviews

Three of the bugs below are still open: 1 and 3 of the first review, and 4 of the second. The rest are fixed, and so is the swipe that tied a thread.

## 2027-01-09, of d3a43a5

Three small bugs. I saw no panic, no wrong score, and no break of SPEC.md or of a proved rule.

### What I tried

I played the built site in Chromium, from a subfolder, by mouse, keys and emulated touch, in windows from 320 by 568 to 1200 by 760. I had no real phone or screen reader.

- 65 splits of random plans against a model of the ticket, with Undo, and 20 tips that were taken and blown. All agreed.
- 6,000 random plans through the physics, many of them crowded. None panicked or turned inside out, and cold sugar kept its length. The page gave the same figure as a native build on the 70 that I compared.
- Double clicks and taps on the buttons that move or go, 2,800 random steps in two tabs, and asking and dismissing the master 30 times in a row.
- Odd and damaged links, blocked storage, a damaged save, going offline, coming Back to a stale page, and a saved picture.

### Bugs

**1. Tapping a knot of a thread that runs exactly half way round counts as an edit, and loses Redo and the tip.**

- Input: on the horse, tie 10 to 70, tie 80 to 100, and Undo. Ask for a tip, and press the 1 in the list. Now click the knot at bead 10, without moving the pointer.
- Right: nothing changes, since the thread joins the same two beads, and README.md has a thread's direction not count. That's what happens at bead 70, and with a tie from 10 to 69.
- Seen: Redo is disabled, so the second tie can't be brought back, and the tip goes. The row changes from "Waist 4 o'clock" to "Waist 10 o'clock", and the save from `snug.10.60` to `snug.70.60`. A finger's tap changes the save too.

**2. A link to the master's piece is credited to a friend.**

- Input: on the horse, press "Watch the master" and "Copy link", and open that link. It's `?animal=horse&threads=tight.36.11-snug.118.13-tight.12.10-snug.47.11-snug.63.27-slack.68.12-slack.103.14-chill.67.7-chill.114.2`.
- Right: "The old master's piece". README.md says that a piece from borrowed marks bears its maker's byline, and that "the master's marks are his, even if they came in a link".
- Seen: "A friend's piece", at 81%. After "Start from these threads" and "Blow", the same piece is "The old master's piece".

**3. On a narrow touch screen, "My best" is cut off.**

- Input: on a touch screen of 320 by 568, tie 3 to 23 on the horse, blow, go back, and scroll to the foot of the page.
- Right: the whole button and its figure show, as they do at 375 wide.
- Seen: it reads "My best," and the rest is past the panel's edge. The panel scrolls sideways by 44 pixels, or by 4 at 360 wide.

### For the owner to decide

README.md names the first five of these gaps. I tried each.

- **The master's horse can still push yours off the shelf.** Blow ties from 12 to 22, 36 to 47 and 63 to 83, for 56%. Borrow his horse, and cool 68 to 71, which is already cold. It blows to his 81% as "Your piece", and takes the place of yours.
- **A tab that has missed a change drops its next edit without a word.** If that edit is "Start from these threads" on a friend's link, the friend's piece goes too, and the link is no longer in the address bar.
- **Two tabs that save at once can lose an edit,** even on different animals. That happened in 11 of 20 tries that were scripted to the same millisecond, which a person is unlikely to manage.
- **Three crossing threads are enough for a jam.** `?animal=goldfish&threads=slack.55.54-tight.63.18-tight.58.7` sets with a jagged spur, and one thread at 2.3 times its length. By my own tracing of the painter's curve, the outline crossed itself in 12 of 1,000 plans, such as the goldfish's `tight.81.7-slack.78.6-snug.87.7`.
- **Your own link makes your marks a friend's.** Blow a piece, cut a thread, open that piece's link, and start from it. It then blows as "A friend's piece", with "Borrowed pieces stay off the shelf", though it's the one on your shelf.
- **Looking at another animal empties Undo.** Press "Start over", choose the swan and then the horse, and threads that were never shelved are gone for good. A test expects this, but README.md doesn't say it.
- **One unreadable best hides the whole save.** With one likeness set to 101 by hand, the page opens bare and says nothing, and the next edit replaces every animal's threads and best. The old text is kept under `sugar-horse.unread`, which the page never offers. I found no way for a player to cause it.

## 2027-01-09, of ee43c22

A second look, where the first didn't go. Four more small bugs. I saw no panic, no wrong likeness, and no break of SPEC.md or of a proved rule. The code hasn't changed, so the three bugs above are still open.

### What I tried

I played the built site in Chromium, by mouse, keys and emulated touch. I had no real phone or screen reader, and high contrast was emulated too.

- Pressing a button again in the same place, at gaps from 0.1 to 1 second, and holding Enter on one. Neither Escape nor a double tap got a yes from "Drop your earlier threads?".
- Marks that lie on each other, a right click or a resize in the middle of a drag, and letting go outside the canvas.
- Phones on their side, a tablet, large text, high contrast, Caps Lock and a Russian keyboard.
- Plain HTTP, index.html in the address, links with tracking parameters, a worker that's slow to load, and a picture of the longest piece that I found.
- The page's own advice, on about 2,000 plans in a native build. A wider thread never made a shorter limb, a tighter one always made it slimmer, and a limb always bent toward its cold side.
- 1,500 plans that were all limbs, all tight waists or deeply nested. None panicked, and the eye and the stick's tip were always inside the piece.
- Taking every tip from a bare loop, on all six animals. Each of the 41 began at the figure that the last had promised, and each animal blew to its last one.

### Bugs

**1. On a phone, Undo and Redo move when they're tapped, so the next tap presses another button, and can lose an edit for good.**

- Input: on a touch screen of 390 by 844, tie 3 to 23 on the horse. Press "Watch the master", "Start from these threads" and "Start over". Tie 12 to 22, 36 to 47 and 63 to 83, and undo the last two. Now tap Redo twice in the same place, 0.6 seconds apart.
- Right: both ties come back, as they do at 1200 by 760. Several steps are undone or redone by tapping one button again and again.
- Seen: the second tap presses "Swap with my earlier threads". The loop becomes the tie from 3 to 23, and Redo is disabled. Undo takes the swap back, but the tie from 63 to 83 can't be redone. It's the same at 390 by 664. At 0.3 seconds apart, the second tap does nothing.
- Likewise, in a fresh browser, make those three ties, scroll just far enough to see Undo, and tap it twice, 0.7 seconds apart. One tie goes, and the second tap presses "Watch the master". Undo stays put only at the very foot of the page.

**2. In high contrast, every piece shows three stars.**

- Input: turn on forced colors, as a Windows contrast theme does, and blow a bare horse in a fresh browser.
- Right: no star shows as won, since it's 47% and the first takes 56%.
- Seen: three solid white stars under "A handsome potato". A piece with one star looks the same, and the five animals that were never played have three each on the shelf. In a light theme, the chosen animal's name and the chosen tool's "5 of 7 left" are also white on near white, and can hardly be read.

**3. Dragging a mark's number can move another mark, whose number is hidden under it.**

- Input: on the horse at 1200 by 760, tap bead 100 with the ice, and then cool 96 to 104. Press the 2 in the list. The canvas shows just one number, a ringed 2, and says "Drag its number to slide it". Press 3 pixels left of its middle, and drag it ten beads clockwise.
- Right: stretch 2 slides, since it's the chosen one and its number was dragged.
- Seen: stretch 1 slides instead, and becomes the chosen one. The save is `chill.108.4-chill.96.8`. From 3 pixels right of the middle, stretch 2 slides. Threads do it too: tie 80 to 100 and 82 to 98, and a click 4 pixels below the middle of the 2 chooses thread 1.

**4. A double click on "Try it" can end in a red refusal, though the tip was taken.**

- Input: at 1200 by 760, start from the master's horse, ask for a tip, and double-click "Try it".
- Right: what one click does, as on the page's other buttons that go when they're pressed. Nothing was refused.
- Seen: thread 7 slides, but the caption turns red and says "All 7 threads are tied. Move one, or cut one."

### For the owner to decide

README.md names only the first of these gaps.

- **Tips alone run out at two stars on half of the animals,** with threads to spare: the goldfish at 76%, the swan at 74% and the elephant at 79%.
- **On a phone, a swipe that's meant to scroll can tie a thread.** The canvas is over half of a 390 by 664 screen, and doesn't scroll the page. A swipe up across it, from below the loop to above it, tied a waist. Undo takes it off.
- **A screen reader isn't told where the arrows have walked to.** Ten presses changed no name, value or description in the accessibility tree, so a tie's place is known only once it's listed.
- **The C key does nothing on a Russian layout,** though Ctrl+Z works there.
- **Many tight waists leave a piece far smaller than its silhouette,** though README.md has the body swell until it's about as large. Seven on the horse left as little as 43% of its area.
