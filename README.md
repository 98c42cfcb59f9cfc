# Look Left, Pass Right

This is a turn-based basketball puzzle that runs in a browser. You get a frozen play and four passes. On each move you look one way and throw another, and everyone who sees the glance takes a step, including your own teammates. Leave the shooter open with the ball, and the whole play runs back at full speed.

The Playbook has 24 set plays, pickup games that are dealt at random at three levels, and a whiteboard for drawing a play of your own. After a score, a rematch lets you try the same play with everyone a veteran.

## Try it

The game is written in Stet, whose pages are experimental. It needs Node 22.15 or later.

    stet run

Open <http://127.0.0.1:8080/?play=1>. Press Q to look up-left, and then O to pass up-right. A banner says "He's open!", the play-by-play says "Look ↖ Pass ↗ Shooter open on H3", and you get three stars: Scored, Made par and No hints.

The keys around S look, and those around K pass. Backspace undoes, R restarts and H gives a hint. You can also use the two pads, or click or tap the court once to look and again to pass.

On the whiteboard, choose a square and then a tool, or drag a player. The arrow keys choose a square, and 1 to 9 press the tools. Enter picks a player up and puts him down, Escape puts him back, Delete removes him, and Backspace undoes.

## The rules

The owner's brief is [SPEC.md](SPEC.md), and these rules settle what it leaves open.

### A possession

- **A move** is a look and a throw, in two different ones of the eight directions.
- **A player sees the glance** if he's in front of the look or level with it, and nobody stands exactly between him and the passer.
- **His habit decides his step.** A rookie steps the way of the glance. A veteran steps against this glance, and not the one before. A sophomore follows one glance, and from then on is a veteran and is drawn as one.
- **Everyone steps at once.** A player stays put if the square that he wants is off the court, has someone on it before the step, or is wanted by someone else.
- **A pass** goes to the first player on its line after the step. A defender steals it, and if there's nobody it goes out.
- **The shooter is open** if no defender is on the eight squares around him. If he catches the ball while he's guarded, the play goes on.
- **An unfinished possession isn't saved.** A reload, or going to another play, starts it over.

### Stars and hints

- **A score earns up to three stars:** one for scoring, one for making par, which is the fewest passes that will do, and one for taking no hint.
- **Every play's stars and hints are its own,** even if it's a rematch or a copy of a set play. The browser keeps a set play's best stars, which count toward the 72, and a drawn play's, which don't. A pickup game's and a rematch's are only shown.
- **A hint costs its star on your next score on that play,** even after a restart, a reload, a visit to another play or its removal from the Playbook, and in any tab. It goes on counting while you stay on the play. It's forgotten once you've scored and then reloaded or gone to another play. If the browser can't save, it counts only in that tab, until a reload.

### Going from play to play

- **Each play has an address to share,** such as `?play=7` or `?play=hard-42`. A drawn play has exactly one, such as `?play=own-H3sr-F5dr-E6tr-E6`, which gives each player's square, role and habit, by row and then by column, and then the ball's square. A rematch has `rematch-` before its play's own, as in `?play=rematch-7`, and opens whether or not that play has been won.
- **A link opens the play that it names, or the page says that it couldn't.** A link is broken if it names no play, as when a drawing is spelled another way or couldn't be played, or there's no such rematch. Then the first unwon play opens, and the address changes to match. If `play` is missing or empty, that play opens with no message.
- **The message about a broken link** lies over the crowd, is in sight without scrolling, and is announced to a screen reader. It goes at the first look, hint or change of play, and a reload doesn't bring it back. It neither guesses at what was meant nor shows the link's text.
- **Next play** takes the focus after a score. A set play leads to the one after it, a pickup game to another at its level, and a drawn play to the first unwon set play. If there's no such set play, a hard pickup game is dealt. A rematch leads where its play would.

### Rematches

- **A rematch starts exactly as its play does,** except that everyone on both sides is a veteran. It keeps the play's name, and has its own par. It's never listed or marked in the Playbook, but copied to the whiteboard it's a drawing like any other.
- **It's offered after any score,** even over par or with a hint, unless they all began as veterans or there'd be no way to score in four passes. So a rematch has none of its own. Every set play has one, and a few pickup games don't, such as hard-2.

### The whiteboard and drawn plays

- **A drawing** has one player to a square, five a side at most, and one shooter at most. A new player is a rookie, and a new shooter turns the old one into a teammate. Only one of ours can have the ball. It moves with him, and nobody has it if he's removed or made a defender.
- **A change that's refused changes nothing,** not even the old shooter, and says why: a side is full, a square is taken, a defender can't have the ball, or there's nobody there.
- **A browser has one whiteboard,** which every tab shows. A reload or opening a link leaves it alone.
- **Undo** takes back changes one by one, skipping presses that changed nothing. It stops at when the whiteboard was opened or another tab last drew, so it never erases that tab's work.
- **The verdict** is the first of these that applies: there's no shooter, nobody has the ball, the shooter is open with it already, there's no way to score in four passes, or else the par and the number of ways to score in exactly par. Two ways differ if any look or throw does. Only a drawing with a par can be played, or its link copied. That link leaves out anything else in the address's query or fragment.
- **Nothing on the whiteboard moves or charges the possession in progress,** until Play it. That always opens the drawn play at its start, and counts as a restart if it's open already.
- **Play it, or a score, files a drawn play** in the Playbook. It's listed once, the newest first, and keeps its place.
- **A drawn play and its stars go only when Remove is pressed for that very play.** Its bin only asks. The question shows the play, marks it in the list and gives Keep the focus, and nothing else can be pressed while it's open. Keep, Escape or closing the Playbook leaves the play as it was. The question is never over the bin, so pressing there again does nothing.

### Keys, fingers, the screen and sound

- **A key does one thing, and the same thing on every keyboard.** The letters here and on the pads, and the whiteboard's digits, name places on a QWERTY keyboard, whatever those keys type. Only a key whose place the browser doesn't give goes by its letter, and Backspace undoes wherever it is. A held key counts once, apart from the whiteboard's arrows. None acts with Shift, Ctrl, Alt or Meta, or under a dialog, and the whiteboard's keys act only on the drawing.
- **One finger plays, and two zoom.** On the court, one finger slides to aim, acts when it lifts, and doesn't scroll the page, zoomed or not. Once a second is anywhere on the screen, none of them looks, throws, cancels a look or drags a player, until all have lifted.
- **No banner hides the player who took the last pass,** or the ball once it's in his hands. "He's open!" also leaves the eight squares around him clear, and "Swish!" the hoop. A banner goes low if he's on rows 1 to 4, high if he isn't, and in the middle if the pass went out.
- **The whole court can be seen at once,** and so can the whiteboard's with its verdict. The court is in sight when a possession ends or is run back. At 375 by 553, so are the three buttons after a score, and the whiteboard's tools and whole title.
- **The game's title is whole** at every width from 320 up, at font sizes from 16 to 20, with or without a condensed font. It takes two lines or shrinks, and the buttons beside it keep their size.
- **A failed save's notice can be read.** Its Dismiss has a contrast of at least 4.5 to 1, over the game or any dialog, in light and dark mode.
- **While sound is on,** a press that throws a pass or runs the play back starts or wakes the audio, and so does turning it on. If the browser refuses, the game goes on in silence, and the next such press tries again. A sound that was missed or interrupted doesn't come back.
- **With the sound off, the page makes no sound.** Turning it off, in any tab, also stops a sound that has begun.

Saved stars, hints, drawn plays and the whiteboard's drawing are checked as they're read, and the page starts without any that can't be. A listed play shows the par that was saved with it, and is solved afresh when it's opened.

## What's proved

These hold for every position and every play. They're proved of the code that works out each answer, and not of the page around it.

- **Players see, step and are blocked exactly as the rules say.** No two share a square, none leaves the court, and nobody moves more than one square or changes sides. Someone who can't see the glance is unchanged.
- **A pass is taken by the nearest player on its line** after the step, and goes out only if there's none. A possession ends in a score, a steal or a pass out exactly when the rules say, or else after four passes.
- **Every play can be won in par,** which is four passes at most, and never in fewer. That the dealer always finds a pickup game is only tested.
- **A hint's move begins a shortest way to score.** A hint never calls a winnable position a dead end, and at a real one it says to take back the fewest passes. Following hints from the start scores in par, and from anywhere else five are enough, where each is a whole move or how far to go back.
- **A score earns its stars as the rules say, and a play keeps its best.** Recording stars, or noting or forgetting a hint, under one saved name changes nothing under another, and a rematch's can't be that of any other kind of play. That each play is saved under a name of its own is only tested. So are telling whether you made par or took a hint, and the total out of 72.
- **A drawing never has two players on a square, six on a side or two shooters,** and only one of ours can have the ball. Each of the nine tools makes just its own change, or is refused exactly when the rules say and changes nothing. The reason that it gives is only tested, and so are Clear, Undo and Copy this play.
- **The verdict is the first that applies.** Its par is the fewest passes that score, and it counts each way to make par once.
- **A playable drawing has just one link,** which reads back as exactly that drawing. A link that's cut short reads as no drawing at all.
- **Filed plays are listed once each, the newest first,** and one that's filed again keeps its place and its best stars. Removing one is only tested.
- **A rematch has its play's squares, roles and ball, and none but veterans.** A play has one exactly when the rules say, and only its play's address after `rematch-` names it. It may be easier than its play, or be won by the same moves. That playing it leaves other plays' stars and hints alone is only tested.
- **The strip that's picked for a banner** is below the hoop, and clear of the taker's row and the rows next to it. That the banner is given his square, and is drawn inside that strip, is only tested.
- **While the sound is off, asking for a sound starts no note.** That the button turns it off, that this stops a sound, and that nothing else makes one, are only tested.
- **The rules, the solver and the hints never crash** by reading outside a list or going off the court.

## What's only tested

All the rest is only tested. That includes reading a set play from its diagram, which play an address puts on the court, what a press or a finger does, what's drawn and said, how it fits the window, what's saved, and when a hint is charged. The tests also check that each set play's tip is true, that each set play keeps its number and its name, and that a sample of pickup addresses deal the plays that they always have.

Nothing is proved about speed. The hardest drawings that a search could find are judged in about a tenth of a second on a desktop processor.

No real phone, screen reader or browser other than Chromium has been tried. The sounds are measured, but were written without being heard.

## Limits

- The numeric keypad doesn't press the whiteboard's tools.
- A screen reader isn't told who caught a pass, or who will step.
- In forced colors, the whiteboard's chosen square is hard to see.
- One unreadable score hides every set play's stars.
- A second press where Remove was may open the play that's under it, which ends an unfinished possession.

## The code

    stet run --watch    # serves the page, and takes each edit
    stet test           # needs Chromium; with --scripts, Python 3.10 too
    stet prove
    stet release        # writes the site to site/dist

The code is in site/src, and [AGENTS.md](AGENTS.md) says where styles and tests go. Only the last two rows here have vars or views.

| Part | Files |
|-|-|
| The rules | court, position, pass, possession |
| The puzzles | solver, play, hint, playthrough, pickup, diagram, playbook, chapters/ |
| Drawn plays | drawing, verdict, link |
| From rules to pictures, words and sounds | point, aim, scene, film, banner, words, soundtrack |
| What's addressed and saved | choice, record, hinted, filing |
| The state | game, scorebook, cabinet, navigation, projector, speaker, keys, fingers, whiteboard, drawing_keys |
| The views | app, stage, banner_view, bench, pads, result, chooser, removal, help, easel, sketch, picture/ |

The possession and the aim are in game, what a score costs and where it's kept are in scorebook, and every address is made in choice. A *spelling* is what follows `?play=`, a *diagram* is a position written as text, a *drawing* is what's on the whiteboard, and the *sketch* is its picture. The page never calls playthrough, which is there for its claims.

To add a set play, put its diagram after the last one, since links go by number, and give its tip a check in tips.tests.

The page uses Stet's look, icons, dialog and shortcuts, and the whiteboard uses extra/undo and extra/sortable's dragging. Toasts would cover the court or the tools, and tooltips need a mouse. A possession is already its own history, so it needs no extra/undo. The squares are neither a table nor a list, so data_table, list_keys and sortable's lists don't fit. Zoomable and gestures would take the finger that aims, and `dialog.confirm` could put Remove where the bin was.
