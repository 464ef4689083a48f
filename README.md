# Three Feet on Glass

A one-button game. You see a gecko from beneath, through the glass of its terrarium, and climb it to the moth under the lamp. It's written in Stet, whose pages are experimental, and has only been tried in Chromium.

**Hold** Space, the mouse or a finger to peel the next foot, which sweeps out along an arc and back. **Let go** to plant it. The other three carry the load meanwhile, and the arc turns red where they would slip. Shorter, wider steps on one side steer that way. At the end the view pulls back to show your trail of prints, which you can save as a picture. Any finished climb can be replayed, and practiced from any move but its last. An unfinished one is still there after a reload.

    stet run --watch    # serves it at http://127.0.0.1:8080 (needs Node 22.15 or later)
    stet test --scripts # the page's tests need Chromium
    stet prove
    stet release        # writes the site to site/dist

## The rules

- The feet move in this order, one at a time: back left, front left, back right, front right. Left and right are as you see them.
- A foot grips 40 on a clean patch, 30 on plain glass and 10 if it touches a droplet, less 2 for each speck on its toes, down to 0.
- A planted foot picks up the specks under it, until it has 10. As it peels, it leaves 5 behind on a clean patch, 3 on plain glass, and all of them in a droplet. Any foot can pick those up, including the same one. So a step on the spot wears no dust off, even in a droplet, and it takes about a quarter of a stride to get clear.
- The load is the gecko's weight, which is 48 to 64 by the pane, and up to 30 more as the foot reaches out. The gecko slips as soon as that's more than the grip of the three planted feet.
- A slip uses up that foot's turn, scrubs all the toes onto the glass, and slides the gecko down. The third slip is a fall, and ends the climb.
- A slide stops at the first place, trying 5.5 cm down and then every half centimeter, where any three feet can carry a quarter of a full reach, or else at the bottom.
- A red cross on the lifted foot means that the next lift would slip. A step that gets to the top has none.
- Only the key, mouse button or finger that lifted a foot can plant it. A press that went down on the glass never presses a button, however long it's held and whatever appears under it.
- A double click or double tap on a button never takes a step. For half a second after a click or a tap closes a dialog, a replay or the result, a mouse or finger that goes down on the glass lifts nothing and resumes nothing, however long it's held. Space always works at once, and so does the glass when a key did the closing.
- If a hold is interrupted, by a dialog, a canceled touch or leaving the window, the foot waits in the air for the next one.
- No single click or tap throws away an unfinished climb of 8 steps or more, other than choosing a different pane or day in the list. Start over and Practice from here ask first, and Escape means Keep climbing. With fewer steps, or once the climb is over, they act at once. Choosing the list's current pane only closes the list, unless its climb is over.
- Sound never changes a climb. If the browser refuses it, the game goes on in silence.
- There are six fixed panes, and one for each day by your own calendar. A climb to the top earns a star, with one more for no slips and one for par. Par is an eighth more steps than a simple built-in player takes. Each pane's most stars and fewest steps are kept in the browser. A daily climb counts for the day of its pane, even if it ends after midnight. From then on that pane is headed by its date, and starting over keeps it.
- One unreadable record hides the rest, with no message, and the next save starts afresh and moves the old text to the key `records.unread`. The game never writes such a record.
- The page fits any window from 320 by 480, or 480 by 280 on its side, at the browser's usual font size. A larger font may crowd the game out. Smaller layouts leave out the blurb, the legend and the feet's tiles. How to play shows its goal and its steps at every size, and scrolls to its legend.
- In any of those windows, the whole trail ends up clear of the header and the result, and the pane is never smaller than at 320 by 480. In a window that's under 480 high and squarish, the result goes beside the pane.
- If the browser loses its graphics and restores them, the page looks as it would have anyway, and the climb is unchanged.
- With forced colors, the words, the stars and the gauge take the system's colors. An earned star is solid, and a band marks the current pane's row and the next foot's tile. The glass and the legend's pictures keep their own colors.

### Replay

- A move is one lift, with its plant or slip. Move 0 is the start, and a fall is one move more than its steps.
- Every result has Replay. A replay opens at move 0, stopped, as close as in play. Back, Forward, the left and right arrows and the slider choose a move, and never go past either end.
- The page shows the climb exactly as it stood after that move, down to each speck, and a line says what the move was. A slip gives the first load that was too much, and the other three's grip. At a fall the gecko stays where it lost its hold, so that it can be seen.
- Play shows about a move a second, in silence, and waits out a slide. It stops at the last move, or when a move is chosen, and from the last it begins again. Pause goes back to the move that the line gives. A foot that was let go on its way back sweeps out and back once, however many rounds it was held for.
- Watching never changes the climb that's waiting. Nothing lifts a foot, and the header's buttons are put away. Close or Escape brings back that climb or its result, with a held foot paused.

### The best climb

- The browser keeps each pane's best climb to the top: most stars, then fewest steps, and on a tie the older. Its row in the list has Watch, even during another climb.
- Today's Pane offers only today's. Earlier days' are dropped after any climb to the top.
- A kept climb is apart from its pane's record. So a record from before climbs were kept has no Watch until the next climb to the top, however poor.
- A kept climb that's unreadable, or whose last move isn't the one that gets to the top, counts as none. Each has a key of its own, such as `climb/first_light`, so it hides no record and no other kept climb.

### Practice

- Practice from here takes over on the replay's pane at any move but the last, under the usual rules. If it asks first, Keep climbing closes the replay too.
- Only an ordinary climb, played from the bottom, earns stars or changes a record or a kept climb. The page says Practice throughout, and in a practice's replay. The result and the saved picture say so in place of stars.
- Only in practice, Take back or Backspace undoes the latest move, as far as move 0, and also from the result. With a foot up, held or paused, it undoes just that lift, and letting go then plants nothing. Space goes straight to the gecko afterward. A held Backspace may repeat.
- A practice's replay runs from the bottom, without what was taken back.
- Start over and Climb again begin an ordinary climb at the bottom. An unfinished practice of 8 steps or more is asked about as any climb is.

### After a reload

- The browser keeps one unfinished climb, from its first lift on. The page opens on it without asking, with the view at the gecko and no dialog or replay. The gecko is exactly where it stood, down to each speck, and a reload never undoes a step or a slip.
- From there it's played, replayed and scored like any other climb. A daily climb comes back on the pane of its own day.
- A foot that was in the air comes back paused, at the start of its arc. A slide that was under way has ended.
- A practice is kept too, as its take-backs have left it, and comes back as a practice. One that stands at move 0 with no foot up has nothing to keep.
- Getting to the top, falling, starting over or choosing another pane leaves nothing to come back to, until the next lift. The page then opens at the bottom of the first pane that has no record, or else of today's. So it does if what was kept is unreadable, or isn't an unfinished climb.
- Each open tab goes on with its own climb, and the next visit goes by the one that was played last. Lifting, resuming, planting, slipping, taking back, starting over and choosing a pane or a practice all count as playing. Opening, leaving or closing a tab doesn't, and nor does a dialog or a replay. A tab asks only about its own climb, so playing in it replaces another tab's kept climb with no question.
- Returning by Back or Forward is a later visit. If the kept climb has changed or gone since that page was left, it shows what a reload would, before any press can count. Otherwise a page that the browser has kept is as it was left. Returning doesn't count as playing.
- If the browser refuses to keep a climb, the game goes on with no message, and what was kept earlier is dropped, since it would undo steps.
- Keeping a climb, or finding it damaged, never costs or hides a record or a best climb. It has the key `unfinished` to itself, and gives up its room before they're saved.

## What's proved

These hold for every pane and every sequence of lifts, sweeps and plants. The claims are in site/src/rules/, and in play.stet, replay.stet, coach.stet, library.stet, unfinished.stet, visits.stet, game.stet and app.stet.

- **The order.** The trail has the feet in the order above from end to end. Unless there's a slip, moving a foot leaves the other three's holds and dust as they were. That only one foot is up needs no proof, since the state has no way to hold two.
- **The figures.** Grip, wear, the room on the toes and the load of a reach are the numbers above.
- **Planting.** A foot and its print go to the point of the arc where it was let go, which is the place that the page was given to draw it at, and earlier prints never change. The gecko has arrived exactly when its body has got to the top, and no move does anything after that or after a fall.
- **When it slips.** A lift or a sweep slips exactly when its load is more than the other three feet's grip, and planting never slips. The gecko has fallen exactly when it has slipped three times.
- **What a slip does.** Every speck on every toe comes off where its foot was holding on, and a foot then carries only what it finds where it catches hold. Unless it's a fall, the slip uses up that foot's turn, and the gecko ends up at the bottom, or else at least 5 cm lower with enough grip for the next lift.
- **Where a slide stops.** Unless it's a fall, the feet catch hold exactly where the rule above says, no sooner and no further, going by the glass as the scrubbed toes have left it.
- **Dust.** The specks on the glass and on the toes always add up to the number that the pane began with. A planted foot takes the specks under it, up to 10, and leaves those elsewhere alone. A peeling foot leaves its specks in a fixed pattern around where its pad was.
- **Fair warning.** The arc and the advice go by the very last reach that holds, and the gauge by the load that decides a slip. A planted foot gets the grip that was forecast for it, and the next lift gets the support that was forecast. A place gets the cross exactly when planting there would leave a next lift that's sure to slip. Unless it's telling of a slip or a pause, the advice is urgent exactly when some reach would slip. Less dust never grips worse, and a shorter reach never pulls harder.
- **Holding.** A foot lifts at the start of its arc. Time does nothing to a climb unless a foot is held, and ends a hold only by a slip. Pausing changes nothing in the climb, and letting go of a paused foot doesn't plant it.
- **Records.** Only a climb to the top earns stars, and it earns just those above. Once it's added, its pane's record has exactly the most stars and the fewest steps of the climbs added so far, and no other pane's or day's record has changed.
- **Moves.** However a climb was played, its moves give it again exactly, down to each speck. Playing on adds one move for each plant or slip, and never changes an earlier one.
- **Replay, practice and take-back.** Choosing a move gives the climb as it stood after that move, and never one past either end. Practice starts from just that climb, at every move but the last. A take-back gives the climb before its lift or its latest move, and does nothing to an ordinary climb. What Play shows on its way, and which move Pause stops at, are only tested.
- **Practice earns nothing.** A climb that a replay or a take-back has put at some move is a practice, and playing on never makes it ordinary. The one function that saves records and best climbs is never given a practice. The page's only other saves are the sound's setting and the unfinished climb.
- **The best climb.** A kept climb counts exactly when its last move is the one that gets to the top, and it has the stars and steps that its moves earn. Of two climbs, the better is picked exactly as the rule above says. That the browser ends up keeping the better one, and drops earlier days', is only tested.
- **An unfinished climb.** A climb can be written down from its first lift until it's over. What's written reads back as the same climb on the same pane and day, down to each speck, step and slip, and as a practice exactly if it was one. Only a lifted foot differs, by waiting at the start of its arc. A climb never comes back over or in mid-slide, and keeping one writes only to its own key, `unfinished`. Returning by Back or Forward saves nothing. That the page saves it after every move, opens on it, notices on a return that it has changed, and clears it at the end is only tested.

The proofs stop in three places.

- **Geometry.** They take as given which surface and which specks are under a pad, the shape of an arc, and where the body hangs between the feet.
- **The page.** No claim says that it draws the values that it's given, pauses at the right moments, or hands the right day and climb to the records, to a replay and to storage. Nor does one say that watching leaves the waiting climb alone, or that a practice's result hides its stars. Of pausing when the player leaves, it's only proved that the page listens for both a lost focus and a hidden tab.
- **Storage.** No claim says that a record or a climb reaches the browser's storage, or is found there again. The browser may refuse it, or lose its last minute of saves if it's killed outright, and saved text that can't be read counts as none.

## What's only tested

- That geometry, with a plain version of what's under a pad. Also that shed specks land under the pad, that a slide goes straight down, that feet stay on the pane, and that the body goes down only in a slip.
- The geometry under a slide, by comparing 600 slips on scattered glass with a plain version of the rule.
- That a held foot moves at all, and how fast. The proofs only limit what time may do.
- That on the game's own panes, a slide to the bottom doesn't force the next slip either.
- Each pane's weight and par, and that each fixed pane and a month of daily ones can be climbed within par without a slip.
- The player's own day, in zones on both sides of UTC and across midnight, that the heading and an open list turn with it, and what's saved after a three-star climb, a one-star daily climb and a fall.
- That a dialog, a canceled touch, a hidden tab and a lost focus each pause a held foot.
- That a double click or tap on any button takes no step, and that a single one on the page, in the list, in the help or in a replay loses no long climb. Also the half second, for each way of closing a dialog or a replay.
- That Play passes through each move's climb, how fast it goes, and the line for each move.
- That nothing pressed in a replay changes the climb that's waiting, and that a second finger can press Take back.
- Which climb is kept after a run of them, beside an old record, a damaged climb or another tab's, and across midnight.
- What the page opens on after each way of playing, ending or leaving a climb, with two tabs, on a later day, and with storage damaged or refused. Also that the view starts at the gecko, and that nearly full storage still takes the record and the best climb.
- That Back and Forward give the climb that was played last, and save nothing. test/back_button.mjs also wanders through a tab's history at random.
- That a finger, the mouse, Space or Enter that went down on the glass presses no control that comes up under it.
- That the glass is the same, pixel for pixel, after each of five graphics resets, in test/lost_graphics.mjs.
- The contrast of each screen's words and icons in forced colors, light and dark, and the stars, the marks, the gauge and the legend, in test/forced_colors.mjs.
- That any trail has room and every button is whole at each kind of result, in about a hundred window sizes, with a mouse or a touch screen, in test/whole_trail.mjs.
- That a replay's controls and a practice's stay clear of the gecko's feet once the camera has caught up.
- That a climb is the same with the sound off, on or refused. test/refused_sound.mjs makes each of the game's Web Audio calls throw in turn.
- Everything else on the page: keys, mouse and touch, timing, the figures, about a hundred window sizes, and pixels of the canvas at the marks, the lifted foot, the red arc, the cross and the prints.

One rule is checked as the game runs. A pane is offered only once the built-in player has climbed it without a slip, and the page panics if 100 layouts in a row fail that.

No test hears the sound, or checks more of the saved picture than its format, its size and the words of its caption. The game needs sight, though its figures and advice are also text.

## The code

In site/src/, rules/ is the game, with no clock and no page. play.stet puts a climb in time and notes its moves, replay.stet goes through them again, library.stet stores the best, unfinished.stet stores the one to come back to, visits.stet hears of Back and Forward, game.stet has the page's state, and stage.stet has the canvas and its input. pose.stet and draw/ paint it, and the other files are the views around it. The scripts in test/ do what a page test can't make a browser do, and share test/chromium.mjs.

The page uses Stet's look, icons, dialog and tooltips. It draws its questions in an AlertDialog and not by `dialog.confirm`, whose dialog takes no handlers for a held Space or a closing click. It leaves widgets/shortcuts, which runs a command on a press, because its main key has to be held and let go, and its few others need no palette. It leaves extra/undo, which keeps a copy of each step, because the moves already give every earlier climb. It leaves extra/data_table, because the four feet are tiles that are laid out as the gecko is, with nothing to sort. It leaves extra/zoomable, because the camera moves by itself and a press on the glass is a step.
