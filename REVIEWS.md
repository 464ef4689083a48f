# Reviews

## 9 January 2027, of cfe263b

I played the built site in Chromium, by its own key, mouse and touch events, and found one bug.

### Bug: the browser's Back button brings back an older climb, and one press then loses the newer

**Input.** Use one tab, with nothing saved.

1. Open the game, and go to another page.
2. Open the game again by its address, as a bookmark would. Take 12 steps of 400 ms on Sandbars.
3. Press the browser's Back twice, which returns to the game.
4. Press Space, and reload.

**Right answer.** After 3, it's Sandbars with 12 steps, and after 4 it has 13. The ticket says that on a later visit the page opens where the player left off, and that a reload never undoes a step or a slip. Its exception is for two open tabs, and there's only one here.

**What it did.** After 3, it's First Light with 0 steps. After 4, it's First Light with 1 step, and the 12 steps are gone for good, with no question or message.

It undoes slips too. With 3 steps on Sandbars in the first visit, and 12 steps and a slip by the end of the second, Back twice gave 3 steps and no slips. Space and a reload then gave 4 steps and no slips. Both runs were on the real clock.

### For the owner to decide

README.md names each of these gaps, so none counts as a bug. Each can cost a player something.

- **One press in a forgotten tab loses another tab's long climb.** Open two tabs, take 20 steps on The Long Way Up in one, and close it. In the other, click the glass once, or press Start over at 0 steps. Nothing is asked, and the 20 steps can't be got back. Should a tab ask first, as Start over does from 8 steps?
- **Finishing in one tab clears the other's climb.** With 20 steps on The Long Way Up in one tab, top First Light in the other, and reload the first. It's Just Misted with 0 steps.
- **A second tab can undo a slip.** Take 6 strides on Sandbars, open a second tab, and slip there. Lift a foot in the first, and reload the second. It has 6 steps and no slips, and isn't marked as practice. Is that all right for the no-slip star?
- **A browser that's killed loses its latest steps,** which matters since phones kill browsers. Killed after 10 steps in 10 seconds, it came back with none. Killed after 40 in a minute, it came back with 36. Quitting normally lost none.
- **Two that an earlier ticket chose to keep.** One unreadable record still hides the rest. One tap on another pane still ends a long climb with no question, and at 480 by 280 a slow double tap on Panes, 520 ms apart, did that.

### What else I tried, and found right

- 32 random climbs and practices, with about 900 moves and 300 reloads, some with a foot up. The feet's order and each slip followed the rules. The tally and the feet's tiles were the same after each reload, replayed move and take-back, and no practice changed a record or a best climb.
- 20 damaged or odd kept climbs, such as years 0 and 9999, a day that doesn't exist, moves out of range, a finished climb and very deep nesting. None broke the page or hid a record or a Watch. One of 2,000 moves came back too.
- Storage that's blocked or refuses every write, a reload during a slide, and a record that's saved while the page is away.
- Double clicks and taps on Replay, Close, Practice from here, Panes and Start over, in 11 window sizes.
- Daily climbs in four time zones and languages, and the saved picture, by eye.

I didn't try another browser, a real phone, or the sound.
