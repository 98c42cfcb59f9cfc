# Reviews

## 2027-01-09, at dd270b2

One small bug was found, in how a notice looks. No wrong move, verdict, hint or star was found.

### The bug

**On the whiteboard, the button that dismisses a failed save can hardly be read.**
- *Input.* Fill the site's localStorage, so that nothing can be saved. At 375 by 553, open the whiteboard and tap Shooter.
- *Right answer.* "Your changes couldn't be saved on this device." comes with a Dismiss button that can be read, as it does in the game. The notice stays over six of the nine tools until that's pressed.
- *What it did.* "Dismiss" is near black on navy, `#151312` on `#252a4a`, a contrast of about 1.3 to 1. It's the same in light and dark mode. The button does work.

### For the owner to decide

Each of these was seen, and README.md allows it.
- **A drawing can be lost for good.** Press Clear, close the whiteboard and open it again: Undo doesn't bring the drawing back. On a phone, Clear is 4 pixels from Close, and elsewhere a click outside closes it too. Should Undo outlast closing?
- **A drawn play and its stars are removed at one press, with no Undo.** The next play's bin then slides under the finger. A double click or a quick double tap removes one play, but two taps half a second apart remove two.
- **One unreadable entry hides every set play's stars, without a word.** With one saved score edited to 4, the Playbook says "0 of 72 stars", and the next score starts a new record. The old text is kept under `record.unread`, but the page never offers it. It took an edit by hand to cause this.
- **A rematch can be easier, or no different.** Ten of the 24 have a lower par than their play: 6, 12, 13 and 18 to 24. In `?play=own-H3sv-F5dv-E6tr-E6`, only the passer becomes a veteran, and the same move wins again.
- **The numeric keypad doesn't press the whiteboard's tools,** though the guide on the screen says "1 to 9".

### What was tried

All of it was on the built site, in Chromium. No real phone, screen reader or other browser was tried, and the sound wasn't checked.
- **The rules, against a separate model.** 180 random set, pickup and drawn plays and rematches, with 670 passes by key, pad and court. The shading, steps, catches, hints, Undo, par, stars, the Playbook and the offer of a rematch all agreed.
- **The whiteboard, against a model.** 1,332 random presses, drags, Undos and reloads, with the drawing and its verdict checked after each. All 24 set plays were copied to it. Drags were ended off the court, or interrupted by a key.
- **Links.** 26 odd ones, including bad escapes, the largest seed and 7,500 characters. Each opened its play or said that it couldn't. `07` and `hard-042` open plays 7 and hard-42.
- **Time.** 5,000 pickup links, of which the slowest opened in under 0.4 seconds.
- **Doing it twice.** Double clicks and taps on Next play, Draw up a play, Play it and the bin, and Enter held down.
- **Saving.** A tab that was frozen, or left and returned to by Back, while another scored, took a hint and drew. Leaving in the middle of the winning pass, and storage that's full or refused.
- **Small screens.** A hint, a score, a rematch and the whiteboard by touch, in six shapes from 320 by 480 up.

## 2027-01-09, a second review, at 97bab8e

The code is the same as in the review above, so this one looked elsewhere. One small bug was found, in how the title looks. No wrong move, verdict, hint or star was found.

### The bug

**On a narrow phone, the game's title can be cut off.**
- *Input.* Open the page 360 pixels wide, either with the browser's font size at 20 in place of 16, or at the usual size on a device that has none of the style sheet's four condensed fonts.
- *Right answer.* "Look Left, Pass Right", whole. The owner asked the same of the whiteboard's title.
- *What it did.* With the larger text it reads "LOOK LEFT, PASS RI" and part of a G. Without the fonts it reads "LOOK LEFT, PASS RIGH", and at 320 wide it's cut in the G. With a condensed font at the usual size, it's whole from 320 to 412.

### For the owner to decide

Each of these was seen, and README.md doesn't rule it out.
- **A swipe or a pinch on the court makes a move.** At 375 by 553 the court is over half the screen, and the pads and Hint are below the fold. In play 4, a swipe up from H7 doesn't scroll but looks up, and a second from E7 throws: "Stolen on D2". A pinch doesn't zoom, and also looks or throws. Undo takes it back. Sliding a finger to aim is deliberate, but should two fingers aim?
- **"He's open!" can hide the open shooter.** In play 7, move right, up-right. The banner covers him and the ball completely, for the moment that's there to show him.
- **A screen reader is given little of a move.** When a teammate catches a pass, the status says "Choose where to look", and not who has the ball. That's in the play-by-play, which isn't marked to be announced. The shading and the arrows for a look have no words at all.
- **In forced colors, the whiteboard's chosen square is hard to find.** After a click, it's marked only by a thin pale line, among 62 squares with white ones. The line of advice does name it.
- **The coach can blame a sophomore when none is showing.** In play 13, move down, down-left: "The sophomore stepped into the lane." By then he's drawn as a veteran.
- **Choosing the open play in the Playbook doesn't restart it,** even after a score, though the whiteboard's Play it does.

### What was tried

All of it was on the released site, in Chromium. No real phone, screen reader or other browser was tried, and the sound was measured but not heard.
- **The coach's words.** All 302 first moves of the set plays that lose the ball with someone on the line, before or after the step, against a separate model. Each explanation was true.
- **Sound.** The order, timing and level of the sounds for a score, a steal, a pass out, the buzzer and a four-pass replay. None clipped. Undo in mid-pass, and 20 quick presses of Run it back, left no stray sounds.
- **Upgrading and hosting.** Stars, an owed hint and the sound setting that were saved by the build of 9941b6a all carried over. The site worked in a folder with a space and an accent in its name, as index.html, and offline once loaded.
- **Clearing the site's data with the page open.** In 3 tries of 20, Chromium's database then stopped answering until a reload. A drawn play that was won meanwhile was listed but not saved, with no notice but the browser's question on leaving. A bare page with none of this code hung as often, so it isn't counted as a bug here.
- **Things that overlap.** A dialog opened, or the phone turned, with the ball in the air. Back under the whiteboard, Ctrl-click on a play, and double presses of Rematch and Take back that pass. Keys after the focused button has gone, two fingers on the whiteboard, and drags that end outside it.
- **Size and time.** With 301 drawn plays, the Playbook opened in 0.15 seconds, or 0.85 with the processor slowed six times. Slowed so, a crowded drawing was judged in 0.8. Sixty rounds of scoring and opening dialogs piled up no nodes or listeners.
- **Settings.** Forced colors, the accessibility tree, and text at 150% and 200%, where nothing scrolled sideways.
