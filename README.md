# Three Feet on Glass

A one-button game. You see a gecko from beneath, through the glass of its terrarium, and climb it to the moth under the lamp. It's written in Stet, whose pages are experimental, and has only been tried in Chromium.

**Hold** Space, the mouse or a finger to peel the next foot, which sweeps out along an arc and back. **Let go** to plant it. The other three carry the load meanwhile, and the arc turns red where they would slip. Shorter, wider steps on one side steer that way. At the end the view pulls back to show your trail of prints, which you can save as a picture.

    stet run --watch    # serves it at http://127.0.0.1:8080 (needs Node 22.15 or later)
    stet test           # the page's tests need Chromium
    stet prove
    stet release        # writes the site to site/dist

## The rules

- The feet move in this order, one at a time: back left, front left, back right, front right. Left and right are as you see them.
- A foot grips 40 on a clean patch, 30 on plain glass and 10 if it touches a droplet, less 2 for each speck on its toes, down to 0.
- A planted foot picks up the specks under it, until it has 10. As it peels, it leaves 5 behind on a clean patch, 3 on plain glass, and all of them in a droplet. Another foot can pick those up.
- The load is the gecko's weight, which is 48 to 64 by the pane, and up to 30 more as the foot reaches out. The gecko slips as soon as that's more than the grip of the three planted feet.
- A slip uses up that foot's turn, scrubs all the toes onto the glass, and slides the gecko down to where it can lift a foot again. The third slip is a fall, and ends the climb.
- If a hold is interrupted, by a dialog, a canceled touch or leaving the window, the foot waits in the air for the next one.
- There are six fixed panes, and one for each day by your own calendar. A climb to the top earns a star, with one more for no slips and one for par. Par is an eighth more steps than a simple built-in player takes. Each pane's most stars and fewest steps are kept in the browser.

## What's proved

These hold for every pane and every sequence of lifts, sweeps and plants, in site/src/rules/.

- **The order.** The trail has the feet in the same order from end to end, and every round has all four. Unless there's a slip, moving a foot leaves the other three's holds and dust as they were. That only one foot is up needs no proof, since the state has no way to hold two.
- **Slips.** A lift or a sweep slips exactly when its load is more than the other three feet's grip, and planting never slips. The gecko has fallen exactly when it has slipped three times.
- **Dust.** The specks on the glass and on the toes always add up to the number that the pane began with.
- **Fair warning.** The safe reach, which is where the arc turns red, is exactly the last that holds. A planted foot gets the grip that was forecast for it, and the next lift gets the support that was forecast. Less dust never grips worse, and a shorter reach never pulls harder.
- **Records.** Only a climb to the top earns stars, and adding a climb never makes any record worse.

## What's only tested

- The numbers above, and all the geometry: which surface and which specks are under a pad, the arcs, and that feet stay on the pane.
- That a slip never gains height, or forces the next one.
- That each fixed pane can be climbed within par without a slip. A daily pane is checked for that when it's made.
- Everything on the page: keys, mouse and touch, timing, the figures, saving, small screens, and pixels of the canvas at the marks, the lifted foot, the red arc, the cross and the prints.

No test hears the sound, or checks more of the saved picture than its format, its size and the words of its caption. The game needs sight, though its figures and advice are also text.

## The code

In site/src/, rules/ is the game, with no clock and no page. play.stet puts a climb in time, game.stet has the page's state, and stage.stet has the canvas and its input. pose.stet and draw/ paint it, and the other files are the views around it.

The page uses Stet's look, icons, dialog and tooltips. It leaves widgets/shortcuts, which runs a command on a press, because its one key has to be held and let go. It leaves extra/data_table, because the four feet are tiles that are laid out as the gecko is, with nothing to sort. It leaves extra/zoomable, because the camera moves by itself and a press on the glass is a step.
