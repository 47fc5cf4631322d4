# Sunlight on the Balcony

Will an apartment that isn't built yet get winter sun? This page works out the direct sun at its
windows for every minute of the year, and finds the lowest floor that gives a buyer what they want.
It runs in the browser, with no server.

    stet run --watch    # serves it at http://127.0.0.1:8080
    stet test           # runs the tests, some of which need Chromium
    stet prove          # proves the claims
    stet release        # writes the site to site/dist

It's written in Stet, whose pages are experimental. It has only been tried in Chromium.

## Using it

The page opens with an example. Replace its figures under three tabs, and the answers follow.

- **Apartment** has the latitude, the floor, a switch for whether the top floor has an overhang, and
  up to four windows, each with its direction and its balcony overhang.
- **Neighbors** has up to ten buildings, which the plan and the skyline number, with a key. They can
  also be dragged on the plan, as can the arrow that turns each window. The plan's shadows are those
  at the windows' height.
- **Buyer's wish** has the hours of sun a day, the season, and which times of day count, in one span
  or two.

On a laptop or a larger screen, the plan stays in sight while the fields scroll under it.

The answer is at the top, with the lowest floor where no neighbor takes any of that sun. If no
floor meets the wish, it gives the top floor's darkest day, what takes the sun then, and whether
there's too little daylight.

Below it is the skyline from one window: drag the sun along its path, play the day, or pick a floor
from the bars beside it. Then come any day's sunny periods, a chart of date against solar time, and
a table of the months. What's entered is kept in the browser, and **Copy link** or **Print** gives
it to the buyer.

### Fingers, presses and typing

- A swipe that scrolls the page changes nothing, and nor does one with two fingers. A finger sets a
  slider, or chooses on the floors' bars, the charts or the skyline, once it lifts or has gone 16
  pixels sideways. A pen counts as a finger. On the plan, a finger drags and doesn't scroll.
- A press on the plan only chooses, until the mouse has moved 5 pixels on the screen, or a finger 10.
- A typed number is finished by Enter, by leaving its field, or by a press on a slider or a picture.
  That press is for what was drawn under it, and has the last word if it sets the same number.
- If it's refused, a message under its field says so, and which number is still in use. Whenever that
  message is out of sight, a notice says the same, and names the field and its neighbor or window.
- The message stays until its notice is dismissed, its field is typed in, its number changes, or its
  neighbor or window is removed or renamed. If the very press that left the field does one of the
  last two, it stays, and gives the new number if there is one.

### Several windows

- An apartment has one to four windows. Each has a name, a direction and its own overhang, and each
  after the first has a place, up to 50 m from the first. Neighbors are measured from the first.
- Each window is judged from its own place, with only its own wall and overhang. A wing of the same
  building has to be entered as a neighbor.
- A minute is sunny for the apartment if it's sunny at any window. Any other daylight minute goes to
  a neighbor if some window loses it to one, and the first such window says which. Otherwise it goes
  to the overhang if some window loses it to its own, and otherwise to the wall.
- If a window is within a neighbor's outline, the page warns of it. Below that roof, the neighbor is
  always in the way, at no distance. Above it, it takes nothing.
- The skyline, its strip and the words under it are the chosen window's. All the other answers are
  the apartment's, and a table compares the windows with it.
- Links and saved studies from before there were several windows have one. A build from back then
  refuses newer ones.

### Two spans of hours

- A wish has one span of hours or two, each set in half hours. Either of two can be removed.
- A day's sun for the wish is that of both spans together, and neither has to have any by itself.
  They may touch or overlap, and a minute that's in both counts once.
- The answer and its reasons, the floor that clears the neighbors, the floors' bars, the table's
  lowest floors and the warning that the sun can't fit all use both spans. The day's periods and the
  year's and months' figures use neither.
- The wish's sentence gives both, the earlier first, and the year's chart outlines both.
- With one span, just its own minutes count. Adding a second never raises the recommended floor, and
  which was entered first changes no answer.
- The example has one span, as do links and saved studies from before there could be two. A build
  from back then opens a newer one with just its first span, and doesn't say so.

### The day that's shown

When a study opens, a season is chosen or the latitude crosses the equator, a day that's outside the
season gives way to the 21st of the season's first month. Chosen dates leave the day alone.

## The rules

These are proved of the code that works out the page's figures, for any latitude, floors, windows and
neighbors. The next section says what they rest on that's only tested.

1. **Each daylight minute is counted once.** A day's periods cover every minute once, in order, and
   say what the light is then. The sunny minutes and those of each obstacle add up to the daylight.
   - A window has the sun just when nothing is found to be in the way. Otherwise the minute goes to
     the wall, then the overhang, and then the nearest neighbor that's in the way.
   - A neighbor is in the way if its shadow reaches above the middle of the window, give or take a
     millimeter. One whose roof is lower than that is never named.
   - The apartment has the sun just when some window does. Otherwise the minute goes to one
     obstacle, as "Several windows" says.
2. **Sun behind a window's own wall never counts for that window.** All those minutes go to the wall,
   and no others do. The apartment loses a minute to the wall just when every window does.
3. **A floor is recommended only if the apartment meets the wish there on every day of the season,**
   under the overhangs that it has. It's a floor that the building has, none below it meets the
   wish, and all above it do. If none is recommended, none meets it. No day of the season has less
   sun in the wish's hours than a floor's darkest day. Both numbers in "falls short on 65 of 91
   days" are exact.
4. **A season has every day of its three months, and no other,** on either side of the equator. Each
   day of the year is in one of the four.
5. **A floor clears the neighbors just when it loses no minute to one,** in the wish's hours, all
   season. The page gives the lowest that does. All above it do too, except perhaps a top floor with
   no overhang, which is judged by itself. A minute behind both the overhang and a neighbor goes to
   the overhang, so a floor can clear the neighbors and still have a tower in front of it.
6. **The year's figures are the chosen floor's,** and count sunny minutes as the recommendation does.
   A month's total, average, darkest and sunniest day and main obstacle come from its own days. The
   months add up to the year in minutes. The page rounds each total to whole hours, so those that it
   shows may not quite add up.
7. **The switch for the top floor's overhang affects no other floor.** When it's off, the top floor
   loses no minute to an overhang. Every minute of the floors below is the same either way.
8. **The reasons for a dark day are complete.** Each obstacle that takes sun in the wish's hours is
   listed once, with its own minutes, most first, and no other is. The daylight that's given is that
   of those hours.
9. **No two neighbors are shown under the same name,** nor one under the wall's or the overhang's.
   No two windows are either, nor one as "Whole apartment". Each keeps its own name, perhaps with a
   number added. Which ones get a number, and that the names don't merely look alike, is only tested.
10. **Adding a window never loses a sunny minute, or raises the recommended floor,** wherever it goes
    in the list. If there was a floor to recommend, there still is.
11. **A window that's found to be within a neighbor has no sun below that roof,** and loses none to
    it above, give or take two millimeters. Finding that it's within is only tested.
12. **The day that's shown is brought into the season only if it's outside it,** and then becomes
    the 21st of the season's first month. Chosen dates leave it alone.
13. **The wish's hours are the minutes of its one or two spans, each once, and no other.**
14. **Adding a second span never raises the recommended floor.** If there was a floor to recommend,
    there still is.
15. **Swapping the two spans changes no answer.** The same minutes count. The recommended floor, the
    floors that clear the neighbors, and each floor's darkest day and days short are the same, as is
    the order in which the spans are given. That the earlier comes first is only tested.
16. **A dragged neighbor keeps everything but its direction and distance.** A drag's Undo changes
    nothing but the directions and distances that were recorded for that drag.

### Where the proofs stop

The proofs say nothing about a calculation that stops with an error, and they take the geometry as
given. These are only tested:

- **Where the sun is.** It's compared with almanac figures and the sunrise equation, and on all 366
  days its declination has to be within 0.002° of one that's worked out from the Earth's orbit.
  Both are for noon in Greenwich in 2028, and are kept for the whole day.
- **Which way a wall faces, where a window or a neighbor stands, how far off the neighbor is toward
  the sun, how high its shadow reaches, and whether an overhang is in the way.** A second model,
  worked out with different mathematics, has to agree on every minute of a day on generated sites,
  for each window and for the apartment. Given the program's declination, it agrees exactly. With
  its own, it agrees on one window except where those 0.002° would change the answer.
- **That the page gives the rules what was entered.** Studies are typed into the fields and read
  back. After each event of each page test, the claims in `state.stet` check that the day is that of
  the entered site and floor, and that the year, the moment and the advice agree with it. Those
  tests miss some bugs that are still open, which REVIEWS.md lists.
- **That nothing is changed or dropped unasked.** Every slider, and every picture but the plan, is
  swiped in four ways, and tapped and dragged. A field of each form is left by seven controls, with a
  number that's used and one that's refused. The plan is pressed on five sizes of screen. Touch is
  emulated, and no pen was tried. The tests' scroll bars take up no room, so they resize the window
  during a press instead.
- **That the page asks the rules the right question.** The reasons have to be for the top floor's
  darkest day, they and the warning that the sun can't fit have to use the wish's hours, and the day
  has to be brought into the season at the right times.
- **All that's written,** including a day's date, sunrise and sunset. The answer, the floors' bars,
  five days, the year's chart and graphs and all twelve months are compared with the second model,
  given the program's declination. That's done for the example, for twelve generated studies that
  have every kind of season in each hemisphere, for Sydney, the equator and the Arctic, for 120
  floors with ten neighbors, and with an open top floor. Twelve more have several windows, and there
  the table and each window's strip are compared too. Another twelve have two spans of hours, which
  are apart, touch or overlap, in each order. The reasons for a refusal are compared on 22 more.
  Other tests' figures are the owner's, or from a program that isn't kept here.
- **All that's drawn.** On generated sites, the plan's shadows have to agree with the count, and
  the skyline's outlines, the months' paths and the hours' marks with the second model. The
  neighbors' numbers have to be apart, inside their pictures, and point to their own buildings. The
  windows' arrows have to point their own ways, with their letters apart.
- **Undo.** The record of what each drag changed, and what's put back, are compared with a model
  that keeps every number's history. The page's tests press each Undo after each kind of change.

The question that a link asks, the reading of older links, and the messages about a field, a saved
study or a window's place, are only tested.

The limits on each entry are checked at run time, as it's typed, or read from a link or from the
browser's storage.

## What the brief left open

- The sky is clear, the ground is level, and the neighbors are boxes. Lengths are in meters.
- A minute is sunny if, halfway through it, the middle of the sun can be seen from the middle of the
  window, 1.2 m above the floor. There's no refraction, so a day is some minutes shorter than in an
  almanac. Sun that grazes the wall counts, and the page says that a recessed window, or a balcony
  with side screens, gets less.
- Times are solar. The figures are for 2028, so that a winter includes 29 February. The page says
  so, and that other years differ a little.
- Floor 1 is at street level. Every floor has the same height and overhang, except that the top one
  has open sky if **Top floor has an overhang** is off. It's on in links and saved studies from
  before there was a switch.
- The floor that clears the neighbors is the lowest that loses none of the wish's sun to them. An
  open top floor can lose sun to a tower that the overhangs hide from lower floors, and the page
  then says that it doesn't clear them.
- If several things hide the sun, the minute goes to the wall, then the overhang, then the neighbor
  whose wall is nearest in that direction. Of two walls that are flush, it goes to the first listed.
- A window that's right on a neighbor's outline is within it, and one that's level with that roof is
  above it. Its own wall and overhang are still named before that neighbor.
- A new window is at the first one's place, turned a quarter or a half from it, under an overhang
  1.2 m deep and 4 m wide. The plan gives the windows letters, and lengthens an arrow that would
  hide another. The skyline and the fields show the same window, and a press on its arrow chooses it.
- Pressing the season that's already chosen, or **Start over**, also brings the day into the season,
  as does a change of season in another tab.
- A season is three whole months, such as December to February, and is half a year later south of
  the equator. Latitude 0 counts as north. Any other run of dates can be chosen. A wish's sun
  needn't come in one stretch. Of days that are equally dark, the year's first is named.
- A new second span is from 15:00 to 18:00, or from 07:00 to 09:30 if the first begins at noon or
  later. The fields keep the spans in the order that they were entered, and removing one has no
  Undo. Spans that overlap are still given as two. If together they fill the day, the answers drop
  "in those hours", and the graph of each day's sun shows the wish.
- A number's field that's finished with something it can't use goes back to the number that's in
  use, and says so, and what it takes. A decimal comma is read if the browser's language has one.
- Neighbors with the same name are shown with their places in the list, as in "Harbor Tower (2)". So
  is one that's named like something else on the page, such as "Own wall". Case, spacing and
  invisible characters don't make names different, but a look-alike from another alphabet does.
  Windows are told apart in the same way.
- A browser keeps one study, which its tabs share. If that can't be read, the page says so, and
  shows the example. A link asks before it replaces anything but the example, and then offers Undo.
- A drag on the plan that changes something offers Undo. That puts back just what the drag changed,
  and keeps whatever has been entered since, even a new direction or distance for that neighbor. If
  a later drag has overwritten it, it's offered again once that's undone. It goes if its neighbor or
  its window is removed.
- Removing a neighbor or a window, and **Start over**, offer Undo too. An Undo that would replace
  newer entries can itself be undone. A removal or a drag can't be undone after a link, a fresh
  start or a change in another tab, since the site may then be a different one.

## The code

In site/src, `rules/` has the rules and their claims, `drawing/` turns them into shapes, and
`views/` has the markup. `state.stet` holds what's entered and all that follows from it, and
`names.stet` tells the obstacles and the windows apart. `presses.stet` says when a press may act, and
`refusals.stet` keeps the typed numbers that weren't used. `rules/outlook.stet` judges one window,
`rules/apartment.stet` joins them, and `rules/promises.stet` states the main rules from end to end.
The second model is `rules/model.tests`, `rules/reckoning.tests` adds up its minutes, and
`figures.tests` compares the page with them.

The page uses Stet's look, icons, tabs, dialog, toasts, range slider and data table. It leaves out
extra/zoomable, since the plan fits itself to the site and a drag there moves a building, and
extra/undo, since that goes back to a whole earlier study, and a drag's Undo has to keep newer
entries.
