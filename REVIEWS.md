# Reviews

## 9 January 2027, of cfe263b

I played the built site in Chromium, by its own key, mouse and touch events, and found one bug.

### Bug: the browser's Back button brings back an older climb, and one press then loses the newer

**Input.** Use one tab, with nothing saved.

1. Open the game, and go to another page.
2. Open the game again by its address, as a bookmark would. Take 12 steps of 400 ms on Sandbars.
3. Press the browser's Back twice, which returns to the game.
4. Press Space, and reload.

**Right answer.** After 3, it's Sandbars with 12 steps, and after 4 it has 13. The ticket says that on a later visit the page opens where the player left off, and that a reload never undoes a step or a slip. Its exception is for two open tabs, and there's only one here.

**What it did.** After 3, it's First Light with 0 steps. After 4, it's First Light with 1 step, and the 12 steps are gone for good, with no question or message.

It undoes slips too. With 3 steps on Sandbars in the first visit, and 12 steps and a slip by the end of the second, Back twice gave 3 steps and no slips. Space and a reload then gave 4 steps and no slips. Both runs were on the real clock.

### For the owner to decide

README.md names each of these gaps, so none counts as a bug. Each can cost a player something.

- **One press in a forgotten tab loses another tab's long climb.** Open two tabs, take 20 steps on The Long Way Up in one, and close it. In the other, click the glass once, or press Start over at 0 steps. Nothing is asked, and the 20 steps can't be got back. Should a tab ask first, as Start over does from 8 steps?
- **Finishing in one tab clears the other's climb.** With 20 steps on The Long Way Up in one tab, top First Light in the other, and reload the first. It's Just Misted with 0 steps.
- **A second tab can undo a slip.** Take 6 strides on Sandbars, open a second tab, and slip there. Lift a foot in the first, and reload the second. It has 6 steps and no slips, and isn't marked as practice. Is that all right for the no-slip star?
- **A browser that's killed loses its latest steps,** which matters since phones kill browsers. Killed after 10 steps in 10 seconds, it came back with none. Killed after 40 in a minute, it came back with 36. Quitting normally lost none.
- **Two that an earlier ticket chose to keep.** One unreadable record still hides the rest. One tap on another pane still ends a long climb with no question, and at 480 by 280 a slow double tap on Panes, 520 ms apart, did that.

### What else I tried, and found right

- 32 random climbs and practices, with about 900 moves and 300 reloads, some with a foot up. The feet's order and each slip followed the rules. The tally and the feet's tiles were the same after each reload, replayed move and take-back, and no practice changed a record or a best climb.
- 20 damaged or odd kept climbs, such as years 0 and 9999, a day that doesn't exist, moves out of range, a finished climb and very deep nesting. None broke the page or hid a record or a Watch. One of 2,000 moves came back too.
- Storage that's blocked or refuses every write, a reload during a slide, and a record that's saved while the page is away.
- Double clicks and taps on Replay, Close, Practice from here, Panes and Start over, in 11 window sizes.
- Daily climbs in four time zones and languages, and the saved picture, by eye.

I didn't try another browser, a real phone, or the sound.

## 9 January 2027, a second review, of 5da9b9b

I looked where the review above didn't, again in Chromium, and found two bugs and two small ones. The code hasn't changed, so the bug above is still open too.

### Bug: a finger that's on the glass when the result appears presses its button, and the trail is lost

**Input.** Use a touch screen of 390 by 664, with nothing saved. Make every press at (80, 615), low on the glass, where a thumb would be.

1. Choose After Dinner, and hold three times until the gecko slips, which is a fall.
2. 1.4 seconds after the fall, press the glass once more, for 400 ms. The result hasn't appeared yet when the finger goes down.

**Right answer.** The result stays, as it does for the same press by the mouse. The spec has a climb finish with its trail, and README.md says that every result has Replay, and that a Space that went down on the glass never presses a button. This finger went down on the glass too.

**What it did.** As the finger came up, it pressed Climb again, and the page was back at 0 steps. A fall isn't kept, so its trail, replay, picture and Practice from here were gone for good. At the top of First Light, the same press chose Next pane. That kept the record, but lost a finished practice.

Presses of 300, 900 and 1350 ms did it too, and so did just leaving down the finger that had slipped, for 2 seconds more. These were emulated touches on the real clock. A real phone may take the longer ones for a long press, and send no click.

### Bug: once the browser has reset its graphics, the glass is washed out and smeared

**Input.** Take 2 steps on First Light. Make the browser lose and restore its canvases, as it may when a graphics driver restarts or a phone takes memory back. I did that by DevTools' `Browser.crashGpuProcess`, and the canvas got `contextlost` and then `contextrestored`. Take 6 more steps.

**Right answer.** The glass looks as it did before, with each speck drawn once, where it is. The player aims by it, and the spec says that dust never multiplies.

**What it did.** The plants were gone, and the dark glass turned pale blue. Whatever moved left copies behind: specks became streaks, clean patches had tails, and earlier arcs and badges lingered. So dust showed where there was none. It stayed that way after a wait, Start over and a resize, until a reload or another pane. The climb's figures went on as usual. It was the same with the canvas accelerated and not.

### Small bug: in a low, squarish window, the result covers the trail

**Input.** Top First Light in 29 steps, and view the result at 480 by 330.

**Right answer.** The whole trail shows, as it does at 480 by 320. README.md says that the view pulls back to show it, and that the page fits any window from 480 by 280.

**What it did.** The card covered 16 of the 29 prints. It covered 5 at 520 by 360, and none at 600 by 410.

### Small bug: in a light high-contrast theme, the list hides the current pane's name

**Input.** Turn on forced colors with a light scheme, which I emulated, and open Panes on First Light.

**Right answer.** Its row says First Light, as every other row gives its name.

**What it did.** The name couldn't be seen at all, and the blurb and the record were pale green on white. In that theme the legend's pictures of a clean patch and a droplet were missing too.

### For the owner to decide

- **Large text crowds the game out on a phone.** With the browser's font at 24 px, at 360 by 640, the header takes 40% of the window and covers the glass that the front feet are reaching for. The header and the result then hide nearly all of the trail. Should the page fit at larger fonts too?
- **A held Backspace repeats.** One second took back all 13 moves of a practice, with no question and no way forward again. Start over asks from 8 steps.
- **A daily par can be very easy.** Over the ten years from 2027, the middle one is 57, but 11 days have 100 or more, up to 126 on 20 July 2032.

### What else I tried, and found right

- The dust that's drawn. Over 677 random moves on all seven panes, the specks on the glass and the toes kept their total, with a foot up or down, and there was a print for each step.
- 21,000 random climbs by the rules alone, many steering hard to one side, with 41,711 slides. None forced the next slip, lost a speck or put a foot off the pane. Each of 3,653 days has a pane.
- The sound, by measuring its output: steps, a slip and the top are heard, by key and by touch, a replay and Sound off are silent, and it comes back after the browser suspends it.
- The keyboard alone through a result, a replay, a practice and the dialogs, with Enter held. Also a pen, dragging the slider during Play, and letting go of the mouse over a dialog.
- Double clicks and taps on Close and on Practice from here, just where Take back takes their place.
- The layout with a touch screen's larger buttons, in 23 sizes. Only 480 by 280 cut anything off, by 4 px at most.
- Storage that's full at the top, where the page says that it couldn't save. Also reduced motion, and memory over 300 steps and ten simulated minutes.

I didn't try another browser, a real phone or a screen reader.
