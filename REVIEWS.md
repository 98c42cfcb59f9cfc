# Reviews

## 2027-01-09, at dd270b2

One small bug was found, in how a notice looks. No wrong move, verdict, hint or star was found.

### The bug

**On the whiteboard, the button that dismisses a failed save can hardly be read.**
- *Input.* Fill the site's localStorage, so that nothing can be saved. At 375 by 553, open the whiteboard and tap Shooter.
- *Right answer.* "Your changes couldn't be saved on this device." comes with a Dismiss button that can be read, as it does in the game. The notice stays over six of the nine tools until that's pressed.
- *What it did.* "Dismiss" is near black on navy, `#151312` on `#252a4a`, a contrast of about 1.3 to 1. It's the same in light and dark mode. The button does work.

### For the owner to decide

Each of these was seen, and README.md allows it.
- **A drawing can be lost for good.** Press Clear, close the whiteboard and open it again: Undo doesn't bring the drawing back. On a phone, Clear is 4 pixels from Close, and elsewhere a click outside closes it too. Should Undo outlast closing?
- **A drawn play and its stars are removed at one press, with no Undo.** The next play's bin then slides under the finger. A double click or a quick double tap removes one play, but two taps half a second apart remove two.
- **One unreadable entry hides every set play's stars, without a word.** With one saved score edited to 4, the Playbook says "0 of 72 stars", and the next score starts a new record. The old text is kept under `record.unread`, but the page never offers it. It took an edit by hand to cause this.
- **A rematch can be easier, or no different.** Ten of the 24 have a lower par than their play: 6, 12, 13 and 18 to 24. In `?play=own-H3sv-F5dv-E6tr-E6`, only the passer becomes a veteran, and the same move wins again.
- **The numeric keypad doesn't press the whiteboard's tools,** though the guide on the screen says "1 to 9".

### What was tried

All of it was on the built site, in Chromium. No real phone, screen reader or other browser was tried, and the sound wasn't checked.
- **The rules, against a separate model.** 180 random set, pickup and drawn plays and rematches, with 670 passes by key, pad and court. The shading, steps, catches, hints, Undo, par, stars, the Playbook and the offer of a rematch all agreed.
- **The whiteboard, against a model.** 1,332 random presses, drags, Undos and reloads, with the drawing and its verdict checked after each. All 24 set plays were copied to it. Drags were ended off the court, or interrupted by a key.
- **Links.** 26 odd ones, including bad escapes, the largest seed and 7,500 characters. Each opened its play or said that it couldn't. `07` and `hard-042` open plays 7 and hard-42.
- **Time.** 5,000 pickup links, of which the slowest opened in under 0.4 seconds.
- **Doing it twice.** Double clicks and taps on Next play, Draw up a play, Play it and the bin, and Enter held down.
- **Saving.** A tab that was frozen, or left and returned to by Back, while another scored, took a hint and drew. Leaving in the middle of the winning pass, and storage that's full or refused.
- **Small screens.** A hint, a score, a rematch and the whiteboard by touch, in six shapes from 320 by 480 up.
