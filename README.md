# Three Feet on Glass

This is a one-button game for the browser. You see a gecko from beneath, through the glass of its terrarium, and climb it to the moth under the lamp. You lift and plant its feet in turn, while the other three carry the load on whatever grip they found. Dust and water weaken a foot, so one careless step can make a later one slip.

The game needs sight, though its figures and advice are also text. It's written in Stet, whose pages are experimental, and it has only been tried in Chromium.

## Start it

You need Stet, and Node 22.15 or later. Run this in the project's folder, and open http://127.0.0.1:8080.

    stet run --watch

## Take a first step

1. The first visit opens on a pane called First Light, with a ring around the back left foot. The gauge says **Load 48** and **Grip 90**, which are the gecko's weight and what the other three feet can carry.
2. **Hold** Space, or press the glass with the mouse or a finger. The foot peels off, and sweeps out along an arc and back. The load rises as it reaches, so after 0.4 seconds the gauge says **Load 54**.
3. **Let go** to plant the foot. The page now says **Steps 1** and **Slips 0**, and the ring moves to the front left foot.

Go on like that, keeping clear of dust and droplets. The arc turns red where the other three feet would slip, so let go before the red. To steer, take shorter, wider steps on the side that you want to go to. At the end the view pulls back to show your trail of prints, which you can save as a picture.

## The rules

### Climbing

- The feet move one at a time, in this order: back left, front left, back right, front right. Left and right are as you see them.
- A foot grips 40 on a clean patch, 30 on plain glass and 10 if it touches a droplet. Each speck of dust on its toes takes off 2, down to 0.
- A planted foot picks up the specks under it, until it has 10. As it peels, it leaves 5 behind on a clean patch, 3 on plain glass, and all of them in a droplet. Any foot can pick those up, including the same one. So a step on the spot wears no dust off, even in a droplet, and it takes about a quarter of a stride to get clear.
- The load is the gecko's weight, which is 48 to 64 by the pane, and up to 30 more as the foot reaches out. The gecko slips as soon as that's more than the grip of the three planted feet.
- A red cross on the lifted foot means that the next lift would slip. A step that gets to the top has no cross.
- A slip uses up that foot's turn, scrubs all the toes onto the glass, and slides the gecko down. The third slip is a fall, and ends the climb.
- A slide stops at the first place where any three feet can carry a quarter of a full reach, trying 5.5 cm down and then every half centimeter. If there's no such place, it stops at the bottom.

### Panes, stars and the best climb

- There are six fixed panes, and one for each day by your own calendar. They're listed under Panes.
- A climb to the top earns a star, with one more for no slips and one for making par. Par is an eighth more steps than a simple built-in player takes.
- The browser saves each pane's **record**, which is its most stars and its fewest steps.
- It also saves each pane's **best climb** to the top, which has the most stars, then the fewest steps, and on a tie is the older. The pane's row in the list then has Watch, which replays it, even during another climb.
- A daily climb counts for the day of its pane, even if it ends after midnight. From midnight on, that pane is headed by its date, and starting over keeps it.
- Today's Pane offers only today's best climb. Those of earlier days are dropped after any climb to the top.

### Starting over

- Start over and Climb again begin an ordinary climb at the bottom.
- Start over and Practice from here ask before they throw away an unfinished climb or practice of 8 steps or more. With fewer steps, or once it's over, they act at once. Escape means Keep climbing, which also closes any replay.
- The only single click or tap that throws such a climb away is on a different pane or day in the list. Choosing the current pane only closes the list, unless its climb is over.

### Replay

- Every result has Replay, which goes through the climb by its moves. A move is one lift, with its plant or slip. Move 0 is the start, and a fall is one move more than its steps.
- A replay opens at move 0, stopped, with the view as close as in play. Back, Forward, the left and right arrows and the slider choose a move, and never go past either end.
- The page shows the climb exactly as it stood after that move, down to each speck, and a line says what the move was. For a slip, it gives the first load that was too much, and the other three feet's grip. At a fall the gecko stays where it lost its hold, so that it can be seen.
- Play shows about a move a second, in silence, and waits out a slide. A foot that was let go on its way back sweeps out and back once, however many rounds it was held for.
- Play stops at the last move, or when a move is chosen, and from the last move it begins again. Pause goes back to the move that the line gives.
- Watching never changes the climb that's waiting. Nothing lifts a foot, and the header's buttons are put away. Close or Escape brings back that climb or its result, with any held foot paused.

### Practice

- In a replay, Practice from here takes over on that pane at any move but the last, under the usual rules.
- A practice earns no stars, and changes no record or best climb. Only an ordinary climb, played from the bottom, does that. The page says Practice throughout, and in a practice's replay. The result and the saved picture say so in place of stars.
- Only in a practice, Take back or Backspace undoes the latest move, as far as move 0, and also from the result. With a foot up, held or paused, it undoes just that lift, and letting go then plants nothing. Space goes straight to the gecko afterward, and a held Backspace may repeat.
- A practice's replay runs from the bottom, without what was taken back.

### Coming back

- The browser saves one **unfinished climb**, from its first lift on. After a reload or on a later visit, the page opens on it without asking, with the view at the gecko and no dialog or replay. From there it's played, replayed and scored like any other.
- The gecko is exactly where it stood, down to each speck, so a reload never undoes a step or a slip. A foot that was in the air comes back paused at the start of its arc, and a slide that was under way has ended.
- A daily climb comes back on the pane of its own day. A practice comes back as a practice, as its take-backs have left it, unless it stands at move 0 with no foot up.
- Getting to the top, falling, starting over or choosing another pane leaves no unfinished climb until the next lift. Without one, the page opens at the bottom of the first pane that has no record, or else of today's.

## The fine print

### Presses

- Only the key, mouse button or finger that lifted a foot can plant it.
- If a dialog, a canceled touch or leaving the window interrupts a hold, the foot waits in the air for the next one.
- A press that went down on the glass never presses a button, however long it's held and whatever appears under it.
- A double click or double tap on a button never takes a step. For half a second after a click or a tap closes a dialog, a replay or the result, a mouse or finger that goes down on the glass lifts nothing and resumes nothing, however long it's held. Space always works at once, and so does the glass when a key did the closing.

### Tabs, Back and Forward

- Each open tab goes on with its own climb, and the unfinished climb is the one that was played last. A tab asks only about its own climb, so playing in it replaces another tab's unfinished climb with no question.
- Lifting, resuming, planting, slipping, taking back, starting over and choosing a pane or a practice all count as playing. Opening, leaving, returning to or closing a tab doesn't, and nor does a dialog or a replay.
- Returning by the browser's Back or Forward is a later visit. If the unfinished climb has changed or gone since that page was left, the page shows what a reload would, before any press can count. Otherwise a page that the browser has held on to is as it was left.

### Storage

- The records share the key `records`. One that's unreadable hides the rest, with no message. The next save then starts afresh, and moves the old text to `records.unread`. The game never writes such a record.
- Each best climb has a key of its own, such as `climb/first_light`, and the unfinished climb has `unfinished`. So damage to one of them costs or hides nothing else.
- A best climb counts as none if it's unreadable, or if its last move isn't the one that gets to the top. What's under `unfinished` counts as none if it's unreadable, or isn't an unfinished climb.
- A record can be there without a best climb, as it is if it's from before those were saved. Its pane has no Watch until the next climb to the top, however poor.
- The unfinished climb gives up its room before a record or a best climb is saved, so it never costs either.
- If the browser refuses to save the unfinished climb, the game goes on with no message. What was saved of it earlier is dropped, since that would undo steps.
- A browser that's killed outright may lose its last minute of saves.

### The window, colors and sound

- The page fits any window from 320 by 480, or 480 by 280 on its side, at the browser's usual font size. A larger font may crowd the game out. Smaller layouts leave out the blurb, the legend and the feet's tiles. How to play shows its goal and its steps at every size, and scrolls to its legend.
- In any of those windows, the whole trail ends up clear of the header and the result, and the pane is never smaller than at 320 by 480. In a window that's under 480 high and squarish, the result goes beside the pane.
- With forced colors, the words, the stars and the gauge take the system's colors. An earned star is solid, and a band marks the current pane's row and the next foot's tile. The glass and the legend's pictures keep their own colors.
- If the browser loses its graphics and restores them, the page looks as it would have anyway, and the climb is unchanged.
- Sound never changes a climb. If the browser refuses it, the game goes on in silence.

## What's proved

These hold for every pane and every sequence of lifts, sweeps and plants. They're about the values that the game works out, and the next section covers how the page uses them.

- **The order.** The trail has the feet in order from end to end, and the state has no way to hold two feet in the air. Unless there's a slip, moving a foot leaves the other three's holds and dust as they were.
- **The figures.** Grip, wear, the room on the toes and the load of a reach are the numbers above. Less dust never grips worse, and a shorter reach never pulls harder.
- **Holding.** A foot lifts at the start of its arc. Time does nothing to a climb unless a foot is held, and ends a hold only by a slip. Pausing changes nothing in the climb, and letting go of a paused foot doesn't plant it. When the page waits for the player to leave, it listens for both a lost focus and a hidden tab.
- **Planting.** A foot and its print go to the point of the arc where it was let go, which is the place that the page was given to draw it at, and earlier prints never change. The gecko has arrived exactly when its body has got to the top, and no move does anything after that or after a fall.
- **When it slips.** A lift or a sweep slips exactly when its load is more than the other three feet's grip, and planting never slips. The gecko has fallen exactly when it has slipped three times.
- **What a slip does.** Every speck on every toe comes off where its foot was holding on, and a foot then carries only what it finds where it catches hold. Unless it's a fall, the slip uses up that foot's turn, and the feet catch hold exactly where the rule says, going by the glass as the scrubbed toes have left it. That's at the bottom, or else at least 5 cm lower with enough grip for the next lift.
- **Dust.** The specks on the glass and on the toes always add up to the number that the pane began with. A planted foot takes the specks under it, up to 10, and leaves those elsewhere alone. A peeling foot leaves its specks in a fixed pattern around where its pad was.
- **Fair warning.** The limit that's worked out for the arc is the very last reach that holds, and the load for the gauge is the one that decides a slip. A planted foot gets the grip that was forecast for it, and the next lift gets the support that was forecast. A place is judged to need the cross exactly when planting there would leave a next lift that's sure to slip. Unless it's telling of a slip or a pause, the advice is urgent exactly when some reach would slip.
- **Records.** Only a climb to the top earns stars, and it earns just those above. Once it's added, its pane's record has exactly the most stars and the fewest steps of the climbs added so far, and no other pane's or day's record has changed.
- **The best climb.** Saved moves count as a best climb exactly when the last of them is the one that gets to the top, and they have the stars and steps that they earn. Of two climbs, the better is picked exactly as the rule says.
- **Moves.** However a climb was played, its moves give it again exactly, down to each speck. Playing on adds one move for each plant or slip, and never changes an earlier one.
- **Replay and take-back.** Choosing a move gives the climb as it stood after that move, and never one past either end. Practice starts from just that climb, at every move but the last. A take-back gives the climb before its lift or its latest move, and does nothing to an ordinary climb.
- **Practice earns nothing.** A climb that a replay or a take-back has put at some move is a practice, and playing on never makes it ordinary. The one function that saves records and best climbs is never given a practice. The page's only other saves are the sound's setting and the unfinished climb.
- **The unfinished climb.** A climb can be written down from its first lift until it's over. What's written reads back as the same climb on the same pane and day, down to each speck, step and slip, and as a practice exactly if it was one. Only a lifted foot differs, by waiting at the start of its arc. A climb never comes back over or in mid-slide, and saving one writes only to its own key. Returning by Back or Forward saves nothing.

## What's only tested

No claim covers the rest, which falls into five kinds.

- **Geometry.** The proofs take as given which surface and which specks are under a pad, the shape of an arc, and where the body hangs between the feet. Tests check those, and compare what's under a pad and where a slide stops with plain versions of the rules.
- **The panes.** Tests check each pane's weight and par, that the fixed panes and a month of daily ones can be climbed within par, and that a slide to the bottom of one doesn't force the next slip.
- **Time and presses.** That a held foot moves at all, and how fast, is only tested. So are what Play shows on its way and where Pause stops, when a foot is paused, when the player is asked, that watching leaves the waiting climb alone, and every rule under Presses.
- **Saving.** That the page saves the right climb under the right day at the right moment, ends up with the better of two, and finds it all again is only tested. The tests include midnight, two tabs, Back and Forward, and storage that's damaged, full or refused.
- **What the page shows.** Tests read back its words and figures on every screen, and some pixels of the glass. They also cover about a hundred window sizes, forced colors, reduced motion, lost graphics and refused sound.

One rule is checked as the game runs. A pane is offered only once the built-in player has climbed it without a slip, and the page panics if 100 layouts in a row fail that.

No test hears the sound, or checks more of the saved picture than its name, its format, its size and the words of its caption.

## Working on it

The first command below checks the proofs, and the second runs the tests, which need Chromium and take ten to fifteen minutes. The third writes the site to site/dist.

    stet prove
    stet test --scripts
    stet release

The code is in site/src/, and each file begins by saying what it's for.

| Part | Where it is |
|-|-|
| The rules, with no clock and no page | rules/ |
| A climb in time, its replay and its advice | play.stet, replay.stet and coach.stet |
| The page's state | game.stet, holder.stet, watching.stet, shown.stet, dialogs.stet and calendar.stet |
| Presses, and the questions that they raise | input.stet, double_click.stet and questions.stet |
| Saving and coming back | records.stet, best_climbs.stet, unfinished.stet and visits.stet |
| The picture and the sound | stage.stet, camera.stet, pose.stet, draw/, postcard.stet and sound.stet |
| The layouts | layout.stet, and the head of site/style.css |
| The views around the glass | app.stet and the other files, each with its style sheet |

A claim sits in the function or the type that it's about. The .tests files are named by their subjects, and share helpers.tests, screens.tests and rules/stepping.tests. The scripts in test/ do what a page test can't.

The page uses Stet's look, icons, dialog and tooltips. It leaves these other parts.

- It draws its questions in an AlertDialog and not by `dialog.confirm`, whose dialog takes no handlers for a held Space or a closing click.
- It leaves widgets/shortcuts, which runs a command on a press, because its main key has to be held and let go, and its few others need no palette.
- It leaves extra/undo, which keeps a copy of each step, because the moves already give every earlier climb.
- It leaves extra/data_table, because the four feet are tiles that are laid out as the gecko is, with nothing to sort.
- It leaves extra/zoomable, because the camera moves by itself and a press on the glass is a step.
