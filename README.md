# Look Left, Pass Right

A turn-based basketball puzzle. You get a frozen play and four passes. On each move you look one way and throw another, and everyone who sees the glance takes a step, including your own teammates. Leave the shooter open with the ball, and the whole play runs back at full speed.

There are 24 set plays, and pickup games at three levels that are dealt at random. Each play has its own address to share. A set play earns up to three stars, which are kept in the browser: for scoring, for using the fewest passes (par), and for taking no hints.

After a score, Rematch gives you a second puzzle on the same floor, in which everyone is a veteran.

You can also draw up a play of your own on the whiteboard, which is in the Playbook. It says whether the play can be won and in how many ways, and gives you a link to send.

Click or tap the court once to look, and again to pass. Two fingers zoom. You can also use the two pads, or the keys around S to look and those around K to pass. Backspace undoes, R restarts and H gives a hint. These letters, and those on the pads, name places on a QWERTY keyboard.

On the whiteboard, choose a square and then a tool: a role, a habit, Give ball, Move or Remove. A player can be dragged too. The arrow keys choose a square, and 1 to 9 press the tools. Enter picks a player up and puts him down, and Escape puts him back. Delete removes him, and Backspace undoes.

    stet run --watch    # serves it at http://127.0.0.1:8080
    stet test           # needs Node 22.15 or later, and Chromium; --scripts needs Python 3.10 too
    stet prove
    stet release        # writes the site to site/dist

It's written in Stet, whose pages are experimental. It has only been tried in Chromium.

## The rules

The brief is [SPEC.md](SPEC.md). Where it's silent, these were decided here, or by the owner.

- **A move** is a look and a throw, in two different ones of the eight directions.
- **Sight.** A player sees the passer's face if he's in front of the look or level with it, and nobody stands exactly on the line between them.
- **Habits.** A rookie who sees the glance steps that way, and a veteran steps the opposite way: he goes against this glance, and not the one before. A sophomore follows one glance, and is a veteran, and is drawn as one, from then on.
- **Blocking.** Everyone steps at once. A player stays put if the square that he wants is off the court, has someone on it before the step, or is wanted by someone else.
- **A pass** goes to the first player on its line after the step. A defender steals it, and if there's nobody it goes out.
- **The shooter is open** if no defender is on the eight squares around him. If he catches the ball while he's guarded, the play goes on.
- **A hint** costs its star on your next score on that play, even after a restart, a reload or a visit to another play, or in another tab. It goes on counting while you stay on the play. It doesn't cost the star for good: it's forgotten once you've scored and then reloaded or gone to another play, so you can come back for the third star. If the browser can't save, it counts only in that tab, until a reload.
- **An unfinished possession isn't saved,** since it's at most four passes long. A reload, or going to another play, starts it over.
- **A link opens the play that it names, or the page says that it couldn't.** If its `play` isn't empty and names no play, the first unwon play opens, the address changes to match, and a message over the crowd says so. That's in sight without scrolling, is announced to a screen reader, and goes at the first look, hint or change of play. A reload doesn't bring it back. The page doesn't guess at what was meant, or show the link's text. With no `play`, or an empty one, the first unwon play opens with no message.
- **A key does one thing, and the same thing on every keyboard.** The sixteen aiming keys, Restart and Hint are the keys that sit where their letters do on a QWERTY keyboard, whatever they type. Only a key whose place the browser doesn't give goes by its letter. Backspace undoes wherever it is. A held key counts once, and none acts under a dialog, or with Shift, Ctrl, Alt or Meta. The whiteboard has keys of its own, which act only on the drawing. Its digits go by place too, and only its arrows repeat.
- **A touch with two or more fingers never changes the possession or the look.** A pinch zooms the page. Once a second finger is anywhere on the screen, none of them looks, throws, cancels a look or drags a player on the whiteboard, until all have lifted. One finger on the court slides to aim, acts when it lifts, and doesn't scroll the page, zoomed or not.
- **No banner hides the player who took the last pass,** or the ball in his hands, once it has landed. "He's open!" also leaves the eight squares around him clear, and "Swish!" the hoop. It goes low on the court if he's on rows 1 to 4, and high otherwise. Nobody takes a pass that goes out, so that banner is in the middle.
- **The game's title is whole** at every width from 320 up, at font sizes from 16 to 20, with or without a condensed font. It takes two lines or shrinks, and the buttons beside it keep their size.
- **A failed save's notice can be read.** Its Dismiss has a contrast of at least 4.5 to 1, over the game or any dialog, in light and dark mode.
- **Waking the sound.** While sound is on, the click, tap or key that throws a pass or runs the play back starts the audio, or wakes it. So does turning the sound on. If the browser refuses, the game goes on in silence, and the next such press tries again. Waking it doesn't bring back a sound that was missed or interrupted.
- **With the sound off, the page makes no sound.** Turning it off, in this tab or another, also stops a sound that has begun.

### Drawn plays

- **A drawing** has one player to a square, five a side at most, and one shooter at most. A new shooter turns the old one into a teammate. Only one of ours can be given the ball. It goes where its holder is moved, and nobody has it if he's removed or made a defender. A new player is a rookie.
- **A change that's refused changes nothing,** and says why: a side is full, a square is taken, the player is a defender and can't have the ball, or there's nobody there. So a sixth player who would be the shooter leaves the old shooter as he was.
- **Undo** takes back changes one by one, as far as when the whiteboard was opened. A press that changed nothing isn't one of them.
- **There's one whiteboard in a browser.** It's kept through a reload, and every tab shows the same drawing. A change in another tab ends what Undo can take back in this one, so that it never erases that tab's work.
- **Nothing on the whiteboard moves or charges the possession in progress,** until Play it. That always opens the drawn play at its start. If it's the play that's open already, it counts as a restart.
- **The verdict** is the first of these that applies: there's no shooter, nobody has the ball, the shooter is open with it already, there's no way to score in four passes, or else the par and the number of ways to make it. Those are the ways that take exactly par, and two differ if any look or throw does. Only then can the play be played or its link copied.
- **A drawn play has one link,** such as `?play=own-H3sr-F5dr-E6tr-E6`. It lists each player's square, role and habit, by row and then by column, and ends with the ball's square. Any other spelling is a broken link, and so is a drawing that couldn't be played. Opening a link leaves the whiteboard alone. Copy link leaves out anything else that was in the address's query or fragment.
- **A drawn play's stars and hints are its own,** even if it copies a set play, and aren't among the 72. Next play opens the first unwon set play, or deals a hard pickup game if they're all won.
- **Play it, or a score, files a drawn play** in the Playbook. It's listed once, the newest first, and keeps its place and its best stars.
- **A drawn play leaves the Playbook only when Remove is pressed for that very play.** Its bin only asks, and the question shows the play and marks it in the list. Keep has the focus. Keep, Escape or closing the Playbook leaves it as it was, and nothing else can be pressed until then, so one question is open at most. The question is never over the bin, so pressing there again does nothing. The play's stars go with it, but a hint that's still owed on it isn't forgotten.

### Rematches

- **A rematch starts exactly as its play does,** with the same squares, roles and ball, except that everyone on both sides is a veteran. It keeps the play's name, and has its own par.
- **A play has no rematch if they all began as veterans, or if there'd be no way to score in four passes,** since every play has to have a solution. So a rematch has none of its own. Every set play has one, and a few pickup games don't, such as hard-2.
- **Rematch is offered after any score** on a play that has one, even over par or with a hint. Next play still takes the focus.
- **Its address has `rematch-` before the play's own,** as in `?play=rematch-7`, and opens whether or not the play has been won. If there's no such rematch, the link is broken.
- **Nothing done in a rematch changes another play's stars, or the hints owed on it.** Its hints are its own, and are charged and forgotten as any play's are. Its stars are shown but not kept, and it's never listed or marked in the Playbook. Copied to the whiteboard, it's a drawing like any other.
- **Next play goes where it would from the play itself.**

## What's proved

These hold for every position and every play. They're proved of the code that works out each answer. The page around that code is only tested: which play an address puts on the court, what a press does, what's drawn and said, and what's saved. Nothing is proved about how long a search takes.

**Playing**

- No two players share a square, and none leaves the court.
- The passer's face is seen from exactly the squares that the rule of sight gives. It's always seen from the next square that way, and never from straight behind his head.
- Each player steps, or is blocked, exactly as above. Nobody moves more than one square or changes sides, and someone who can't see the glance is unchanged.
- A pass is taken by the nearest player on its line after everyone has stepped, and goes out only if there's none.
- A possession has at most four passes, and stops at a turnover or an open shot. It's a score exactly when the shooter has the ball with no defender beside him. It's a steal exactly when a defender took the last pass, out of bounds when nobody was on its line, and out of time when the fourth pass was caught without scoring.
- Every play, whether set, dealt, drawn or a rematch, can be won in par, which is four passes at most, and never in fewer. That the dealer always finds a pickup game is only tested.
- The strip of the picture that's picked for a banner is below the hoop, and clear of the row of whoever took the last pass and the rows next to it. That the banner is given his square, and is drawn inside that strip, is only tested.
- The rules, the solver and the hints never crash by reading outside a list or going off the court.

**Hints and stars**

- The move in a hint is the first of a shortest way to score. A hint never calls a position a dead end if it can still be won, and at a dead end it says to take back the fewest passes that make it winnable again.
- Following hints from the start of a play scores in par. From anywhere else in it, even a turnover, five hints are enough, where each is a whole move or how far to go back.
- A score earns one star, one more for par, and one more for taking no hint. Telling whether you made par or took a hint is only tested, and so is the total out of 72.
- A play keeps its best stars. Recording stars, or noting or forgetting a hint, changes no other play's. That relies on each play being saved under a name of its own, which is only tested.

**Drawn plays**

- A drawing never has two players on a square, six on a side or two shooters, and only one of ours can have the ball.
- Each of the nine tools makes just its own change. It's refused exactly when the rules above say, and then changes nothing. The reason that it gives is only tested, and so are Clear, Undo and Copy this play.
- For any drawing, the verdict is the first of the five that applies. Its par is the fewest passes that score, and it counts each way to make par once.
- A drawing that can be played has just one link, which reads back as exactly its players and its ball. No other text reads as that play, and a link that's cut short reads as no drawing at all.
- A play that's filed again keeps its place and its best stars, and a new one goes first. The list is in that order, with each play once. Removing a play is only tested.

**Rematches**

- A rematch has its play's squares, roles and ball, and none but veterans.
- A play has a rematch exactly when someone in it isn't a veteran, and the veterans' version can be won. It may be easier than the play, or be won by the same moves.
- An address names a rematch exactly when it's `rematch-` and then the address of a play that has one.
- That a rematch leaves other plays' stars and hints alone is only tested. What's proved is that the name for its hint can't be that of a set, pickup or drawn play.

**Sound**

- While the sound is off, asking for a sound starts no note. That the button turns it off, that this stops a sound that has begun, and that nothing else makes a sound, are only tested.

## What's only tested

- **Looks.** In all 24 set plays, each figure stands on his square and wears the hair, headband or beard of his habit and the emblem of his role. In three plays that's checked after every pass too. The colors are checked in one play, by test/colors.py.
- **Banners.** Each is whole, and clear of what it has to leave in sight, for a pass that's taken on each row, in a large window and on a phone.
- **Addresses.** Each set play keeps its number and its name. A pickup address deals the play that it always has, for 52 seeds at each level, and for hard-42 in the page too. A dealt play is five on five.
- **The whiteboard.** Drawing by mouse, finger and keys, Undo, and that the verdict on the screen is that of the figures that are showing. The game behind it is left as it was. test/whiteboard.py tries a site in a folder, a clipboard that refuses, and the hardest drawings to judge that a search could find, which took about a tenth of a second each on a desktop processor. The verdict is marked as a status, but no screen reader has been tried.
- **Drawn plays.** Their stars and hints, the list, and the ball in each of the Playbook's pictures. test/filing.py files four at the same moment, from frames that stand in for tabs, and plays in a browser that refuses its database.
- **Removing a drawn play.** Random runs of bins and answers, repeated presses by finger, mouse and Enter, and another tab changing the list meanwhile. Remove is checked to be clear of the bin in five shapes of window, as the list is scrolled, and on a zoomed page by test/pinch.py.
- **Rematches.** Their heading and tip, their hints and stars beside their play's, in one tab and in two, and where Next play goes. Every set play has one. test/rematch.py follows hints through the rematches of hard plays. One is solved as the winning pass lands, which took under a twentieth of a second for those on a desktop processor.
- **Broken links.** Which addresses get the message, when it goes, and that it's in sight in 80 shapes of window. It's marked as an alert, but no screen reader has been tried.
- **Fingers.** Two to four of them, landing, sliding and lifting at random over the game and the whiteboard. test/pinch.py zooms the page, and goes on playing.
- **Keyboards.** test/keys.py sends Chromium 48 keys as QWERTY, French, German, Russian and Dvorak keyboards would, and with Caps Lock on.
- **Tips.** Each set play's tip is true of every way to score. Three that only teach a rule or suggest a way are held just to the ways that make par. A new or reworded tip fails until it has a check in tips.tests.
- **Diagrams.** Reading a set play from its drawing.
- **Stars.** Awarding and saving them, and when a hint is charged and forgotten.
- **Fitting the window.** The whole court can be seen at once, in 80 shapes of window, and so can the whiteboard's with its verdict. At 375 by 553 its tools and its whole title are in sight too, and after a score so are the game's court and all three buttons. In seven shapes, the game's court is checked to be in sight when a possession ends and when it's run back. No real phone has been tried.
- **Lettering.** test/lettering.py checks that the title, the headings and the banners aren't cut off, and that nothing scrolls sideways, in 16 shapes of window, at three font sizes and in three fonts.
- **Contrast.** test/contrast.py measures each button that can be pressed, on seven screens, with the browser's storage full.
- **The rest of the page.** Aiming by mouse, finger and keys, the previews, the coach's words, the replay, and Undo in the middle of a film. After each event, the tests also check that the possession belongs to the play that's shown.
- **Sound.** Which sounds go with a pass. test/sound_wakes.py measures Chromium's audio after each kind of press, and stands in for a browser that refuses. test/sound_off.py checks for silence while the sound is off. Nothing checks how they sound, and they were written without being heard.

Saved stars, hints, drawn plays and the whiteboard's drawing are checked at run time as they're read. If they can't be read, the page starts without them. A listed play's par is the one that was saved with it, and the play is solved afresh when it's opened.

## Limits

- The numeric keypad doesn't press the whiteboard's tools.
- A screen reader isn't told who caught a pass, or who will step.
- In forced colors, the whiteboard's chosen square is hard to see.
- One unreadable score hides every set play's stars.
- A second press where Remove was may open the play that's under it, which ends an unfinished possession.

## The code

It's all in site/src, and the styles are in site/styles.

| Part | Files |
|-|-|
| The rules | court, position, pass, possession |
| The puzzles | solver, play, hint, playthrough, pickup, diagram, playbook, chapters/ |
| Drawn plays | drawing, verdict, link |
| From rules to pictures, words and sounds | point, aim, scene, film, banner, words, soundtrack |
| What's addressed and saved | choice, record, hinted, filing |
| The state | game, projector, navigation, keys, fingers, speaker, whiteboard, drawing_keys, cabinet |
| The views | app, stage, bench, pads, result, chooser, removal, help, easel, sketch, picture/ |

Only the last two rows have vars or views. To add a play, draw it after the last one, since links go by number, and give its tip a check. The page never calls playthrough, which is there for its claims.

The page uses Stet's look, icons, dialog and shortcuts, and the whiteboard uses extra/undo and extra/sortable's dragging. The game leaves out extra/undo, because a possession is already its own history, which the replay needs too. It leaves out toasts and tooltips, because the coach's line and the legend stay in view, and work on a touch screen. A broken link's message isn't a toast either, since on a small phone that hid two rows of the court. Nor are the whiteboard's messages, which would cover its tools. Its squares aren't extra/data_table's grid, which edits rows of records, or widgets/list_keys, which goes along one line. Its players aren't an extra/sortable list, since they have squares and no order. A pinch is left to the browser, and not to extra/zoomable or extra/gestures, which zoom one picture and take one finger for panning. The question before a removal is an AlertDialog and not `dialog.confirm`, which has no place for the play's picture, and could put Remove where the bin was.
