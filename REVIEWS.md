# Reviews

## 2027-01-09, of d3a43a5

Three small bugs. I saw no panic, no wrong score, and no break of SPEC.md or of a proved rule.

### What I tried

I played the built site in Chromium, from a subfolder, by mouse, keys and emulated touch, in windows from 320 by 568 to 1200 by 760. I had no real phone or screen reader.

- 65 splits of random plans against a model of the ticket, with Undo, and 20 tips that were taken and blown. All agreed.
- 6,000 random plans through the physics, many of them crowded. None panicked or turned inside out, and cold sugar kept its length. The page gave the same figure as a native build on the 70 that I compared.
- Double clicks and taps on the buttons that move or go, 2,800 random steps in two tabs, and asking and dismissing the master 30 times in a row.
- Odd and damaged links, blocked storage, a damaged save, going offline, coming Back to a stale page, and a saved picture.

### Bugs

**1. Tapping a knot of a thread that runs exactly half way round counts as an edit, and loses Redo and the tip.**

- Input: on the horse, tie 10 to 70, tie 80 to 100, and Undo. Ask for a tip, and press the 1 in the list. Now click the knot at bead 10, without moving the pointer.
- Right: nothing changes, since the thread joins the same two beads, and README.md has a thread's direction not count. That's what happens at bead 70, and with a tie from 10 to 69.
- Seen: Redo is disabled, so the second tie can't be brought back, and the tip goes. The row changes from "Waist 4 o'clock" to "Waist 10 o'clock", and the save from `snug.10.60` to `snug.70.60`. A finger's tap changes the save too.

**2. A link to the master's piece is credited to a friend.**

- Input: on the horse, press "Watch the master" and "Copy link", and open that link. It's `?animal=horse&threads=tight.36.11-snug.118.13-tight.12.10-snug.47.11-snug.63.27-slack.68.12-slack.103.14-chill.67.7-chill.114.2`.
- Right: "The old master's piece". README.md says that a piece from borrowed marks bears its maker's byline, and that "the master's marks are his, even if they came in a link".
- Seen: "A friend's piece", at 81%. After "Start from these threads" and "Blow", the same piece is "The old master's piece".

**3. On a narrow touch screen, "My best" is cut off.**

- Input: on a touch screen of 320 by 568, tie 3 to 23 on the horse, blow, go back, and scroll to the foot of the page.
- Right: the whole button and its figure show, as they do at 375 wide.
- Seen: it reads "My best," and the rest is past the panel's edge. The panel scrolls sideways by 44 pixels, or by 4 at 360 wide.

### For the owner to decide

README.md names the first five of these gaps. I tried each.

- **The master's horse can still push yours off the shelf.** Blow ties from 12 to 22, 36 to 47 and 63 to 83, for 56%. Borrow his horse, and cool 68 to 71, which is already cold. It blows to his 81% as "Your piece", and takes the place of yours.
- **A tab that has missed a change drops its next edit without a word.** If that edit is "Start from these threads" on a friend's link, the friend's piece goes too, and the link is no longer in the address bar.
- **Two tabs that save at once can lose an edit,** even on different animals. That happened in 11 of 20 tries that were scripted to the same millisecond, which a person is unlikely to manage.
- **Three crossing threads are enough for a jam.** `?animal=goldfish&threads=slack.55.54-tight.63.18-tight.58.7` sets with a jagged spur, and one thread at 2.3 times its length. By my own tracing of the painter's curve, the outline crossed itself in 12 of 1,000 plans, such as the goldfish's `tight.81.7-slack.78.6-snug.87.7`.
- **Your own link makes your marks a friend's.** Blow a piece, cut a thread, open that piece's link, and start from it. It then blows as "A friend's piece", with "Borrowed pieces stay off the shelf", though it's the one on your shelf.
- **Looking at another animal empties Undo.** Press "Start over", choose the swan and then the horse, and threads that were never shelved are gone for good. A test expects this, but README.md doesn't say it.
- **One unreadable best hides the whole save.** With one likeness set to 101 by hand, the page opens bare and says nothing, and the next edit replaces every animal's threads and best. The old text is kept under `sugar-horse.unread`, which the page never offers. I found no way for a player to cause it.
