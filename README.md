# Sunlight on the Balcony

Will an apartment that isn't built yet get winter sun? This page lets a sales agent answer that for
a buyer. It works out the direct sun at the apartment's windows for every minute of the year, and
finds the lowest floor that gives the buyer what they want. It runs in the browser, with no server.

## Answer a buyer's question

Start the page from this folder, and open http://127.0.0.1:8080.

    stet run --watch

Suppose that a buyer in London wants four hours of sun on every day of the winter.

1. The page opens with an example, which has that wish, for a tower in Toronto. At the top, it says
   "Floor 16 is the lowest that meets the wish". If it has earlier entries, press **Start over**.
2. Under **Apartment**, type 51.5 in **Latitude**, and press Enter. It now says "Floor 19 is the
   lowest that meets the wish".
3. Press **Go to floor 19** to see that floor's sun, and **Copy link** or **Print** to give it to
   the buyer.

For a real site, replace the rest of the example under **Apartment**, **Neighbors** and **Buyer's
wish**. All that's entered is called a study. You can also drag a neighbor on the plan, or the arrow
that turns a window.

Below the answer is the skyline from one window, where you can drag the sun along its path, play the
day, or pick a floor from the bars. Then come any day's sunny periods, a chart of date against solar
time, and a table of the months.

## The rules

A rule that's marked **Proved** holds of the code that works out the figures, for any study. The
others are [only tested](#what-is-proved-and-what-is-only-tested).

### The site

- The sky is clear, the ground is level, and lengths are in meters. There are up to ten neighbors,
  which are boxes. A wing of the apartment's own building has to be entered as one.
- An apartment has one to four windows, each with a name, a direction and its own overhang. Each
  after the first has a place, up to 50 m from the first. Neighbors are measured from the first too.
- A new window is at the first one's place, turned a quarter or a half from it, under an overhang
  1.2 m deep and 4 m wide.
- Floor 1 is at street level. Every floor has the same height and overhangs, except that the top one
  has open sky if **Top floor has an overhang** is off.
- **Proved:** With that switch off, the top floor loses no minute to an overhang. The switch changes
  no minute on any floor below.

### The sun at one window

- Times are solar. The figures are for 2028, so that a winter includes 29 February. The page says
  so, and that other years differ a little.
- A minute is sunny if, halfway through it, the middle of the sun can be seen from the middle of the
  window, 1.2 m above the floor. There's no refraction, so a day is some minutes shorter than in an
  almanac. Each window is judged from its own place, with only its own wall and overhang.
- Sun that grazes the wall counts. The page says that a recessed window, or a balcony with side
  screens, gets less.
- **Proved:** Sun behind a window's own wall never counts for that window. All those minutes go to
  the wall, and no others do.
- **Proved:** A window has the sun just when nothing is found to be in the way. Otherwise the minute
  goes to the wall, then the overhang, and then the neighbor in the way whose wall is nearest in
  that direction.
- Of two neighbors whose walls are flush, the first in the list gets the minute.
- **Proved:** A neighbor is in the way if its shadow reaches above the middle of the window, give or
  take a millimeter. One whose roof is lower than that is never named.
- The page warns of a window that's within a neighbor's outline, or right on it. That neighbor is at
  no distance, so only the wall and the overhang come before it. A window that's level with its roof
  is above it.
- **Proved:** A window that's found to be within a neighbor has no sun below that roof, and loses
  none to it above, give or take two millimeters.

### The apartment's days and year

- **Proved:** The apartment has the sun just when some window does. Any other daylight minute goes
  to a neighbor if some window loses it to one, and the first such window says which. Otherwise it
  goes to the overhang if some window loses it to its own. It goes to the wall just when every
  window loses it to its wall.
- **Proved:** Each daylight minute is counted once. A day's periods cover every minute once, in
  order, and say what the light is then. The sunny minutes and those of each obstacle add up to the
  daylight.
- **Proved:** The year's figures are the chosen floor's, and count sunny minutes as the
  recommendation does. A month's total, average, darkest and sunniest day and main obstacle come
  from its own days. The months add up to the year in minutes.
- The page rounds each total to whole hours, so those that it shows may not quite add up.

### The wish

- A wish is for so much sun on each day of a season, which needn't come in one stretch. A season is
  three whole months, such as December to February, and is half a year later south of the equator.
  Latitude 0 counts as north. Any other run of dates can be chosen.
- **Proved:** A season has every day of its three months, and no other, on either side of the
  equator. Each day of the year is in one of the four.
- A wish has one span of hours, as in the example, or two, each set in half hours. Their sun is
  added up, so neither needs any by itself.
- **Proved:** The wish's hours are the minutes of its spans, and no other. The spans may touch or
  overlap, and a minute that's in both counts once.
- The answer and its reasons, the floor that clears the neighbors, the floors' bars, the table's
  lowest floors and the warning that the sun can't fit all use the wish's hours. The day's periods
  and the year's and months' figures use the whole day.
- A new second span is from 15:00 to 18:00, or from 07:00 to 09:30 if the first begins at noon or
  later. The fields keep the spans in the order that they were entered. Either of two can be
  removed, with no Undo.
- The wish's sentence gives both spans, the earlier first, even if they overlap, and the year's
  chart outlines both. If together they fill the day, the answers drop "in those hours", and the
  graph of each day's sun shows the wish.

### The answer

- **Proved:** A floor is recommended only if the apartment meets the wish there on every day of the
  season, under the overhangs that it has. It's a floor that the building has, none below it meets
  the wish, and all above it do. If none is recommended, none meets it.
- **Proved:** No day of the season has less sun in the wish's hours than a floor's darkest day, and
  of days that are equally dark, that's the year's first. Both numbers in "falls short on 65 of 91
  days" are exact.
- **Proved:** A floor clears the neighbors just when it loses no minute to one, in the wish's hours,
  all season. The answer gives the lowest that does. All above it do too, except perhaps a top floor
  with no overhang, which is judged by itself.
- Since the overhang is blamed first, a floor can clear the neighbors and still have a tower in
  front of it. If an open top floor loses sun to it, the page says so.
- If no floor meets the wish, the page gives the top floor's darkest day, what takes the sun then,
  and whether there's too little daylight.
- **Proved:** Those reasons list each obstacle that takes sun in the wish's hours once, with its own
  minutes, most first, and no other. The daylight that's given is that of those hours.
- **Proved:** Adding a window, anywhere in the list, never loses a sunny minute. Neither that nor
  adding a second span ever raises the recommended floor, or leaves none where there was one.
- **Proved:** Swapping the two spans changes no answer. The same minutes count, and the spans are
  given in the same order. The recommended floor, the floors that clear the neighbors, and each
  floor's darkest day and days short are the same.

### What's shown

- The skyline, its strip and the words under it are the chosen window's, as are the window's fields.
  A press on a window's arrow chooses it. All the other answers are the apartment's, and a table
  compares the windows with it.
- The plan and the skyline number the neighbors, with a key. The plan gives the windows letters, and
  lengthens an arrow that would hide another. Its shadows are those at the windows' height. On a
  laptop or a larger screen, it stays in sight while the fields scroll under it.
- **Proved:** No two neighbors are shown under the same name, nor one under the wall's or the
  overhang's. No two windows are either, nor one as "Whole apartment". Each keeps its own name,
  perhaps with its number in the list added, as in "Harbor Tower (2)".
- A name gets that number if it's like another in its list, or like something else on the page, such
  as "Own wall". Case, spacing and invisible characters don't make names different, but a look-alike
  from another alphabet does.
- The day that's shown is brought into the season when a study opens, **Start over** is pressed, the
  latitude crosses the equator, or a season is chosen, even the same one or in another tab.
- **Proved:** That only moves a day that's outside the season, which becomes the 21st of the
  season's first month. Chosen dates leave the day alone.

### Typing, presses and fingers

- A typed number is finished by Enter, by leaving its field, or by a press on a slider or a picture.
  That press is for what was drawn under it, and has the last word if it sets the same number. A
  decimal comma is read if the browser's language has one.
- A field that can't use what was typed goes back to the number that's in use. A message under it
  says so, and what it takes. Whenever that message is out of sight, a notice gives the number in
  use, and names the field and its neighbor or window.
- The message stays until its notice is dismissed, its field is typed in, its number changes, or its
  neighbor or window is removed or renamed. If the very press that left the field does one of the
  last two, it stays, and gives the new number if there is one.
- A swipe that scrolls the page changes nothing, and nor does one with two fingers. A finger sets a
  slider, or chooses on the floors' bars, the charts or the skyline, once it lifts or has gone 16
  pixels sideways. A pen counts as a finger.
- On the plan, a finger drags and doesn't scroll. A press there only chooses, until the mouse has
  moved 5 pixels on the screen, or a finger 10.
- **Proved:** A dragged neighbor keeps everything but its direction and distance.

### Saving, links and Undo

- A browser keeps one study, which its tabs share. If that can't be read, the page says so, and
  shows the example. A link asks before it replaces anything but the example.
- Older links and saved studies still open. One from before there could be several windows or two
  spans has just one, and one from before the top floor's switch has it on.
- A build from before there were several windows refuses a newer study. One from before there were
  two spans opens it with just its first span, and doesn't say so.
- Opening a link, **Start over**, removing a neighbor or a window, and a drag that changes something
  each offer Undo. An Undo that would replace newer entries can itself be undone.
- **Proved:** A drag's Undo changes nothing but the directions and distances that were recorded for
  that drag.
- That Undo keeps whatever has been entered since, even a new direction or distance for the same
  neighbor. If a later drag has overwritten it, it's offered again once that's undone. It goes if
  its neighbor or its window is removed.
- A removal or a drag can't be undone after a link, a fresh start or a change in another tab, since
  the site may then be a different one.

## What is proved, and what is only tested

The proofs cover the counting of minutes and the choice of a floor, as marked above. They say
nothing about a calculation that stops with an error, and they take the geometry as given. Each
entry's limits are checked at run time, as it's typed or read from a link or from storage. The rest
is only tested.

- **The sun's place** is compared with almanac figures, the sunrise equation and the Earth's orbit.
  Each day's declination has to be within 0.002°.
- **The geometry** says where each thing stands, which way it faces, and what hides the sun. On
  generated sites, a second model with different mathematics has to agree on every minute of a day,
  given the same declination.
- **What the page asks the rules** is tested by typing studies in and reading the answers back. The
  claims in `state.stet` also check it after each event of each page test.
- **What's written and drawn** is compared with the second model, for the example, dozens of
  generated studies, and extremes such as the Arctic and 120 floors. Other tests' figures are the
  owner's, or from a program that isn't kept here.
- **Presses and typing** are tried on every slider and picture, and on a field of each form. Touch
  is emulated, no pen was tried, and the tests' scroll bars take up no room.
- **Undo** is pressed after each kind of change, and a drag's is compared with a model that keeps
  every number's history.
- **Links, saved studies, names and messages** are tested on particular cases.

## Known limits

Stet's pages are experimental, and this one has only been tried in Chromium. These bugs are open:

- Undoing two removals, the older first, can swap the two in their list. With windows, that can
  change which neighbor a minute goes to, though not the sunny minutes.
- If two links are opened within about 0.2 s in a browser that has nothing saved, one replaces the
  other without asking.
- At a few widths of screen, such as 1152 pixels, **Up a floor** can move when it's clicked. A
  second click then lands on the floors' bars, and jumps to the top floor.
- A German browser refuses a latitude with three decimals, as either 43,653 or 43.653. A French one
  refuses 43,653 too.
- The printout parts a neighbor's distance from its unit if its name is in Arabic or Hebrew.
- A refusal's message pushes down what's below it, so the click that caused it can miss **Add a
  window**.
- While a span's earlier thumb has the keyboard's focus, a finger can't drag the later one
  toward it.

The owner has decided that these stay as they are:

- Each day's declination is that of noon in Greenwich, and the page doesn't say so. An autumn wish
  in Sydney was found to need one floor more than was recommended.
- Lowering **Top floor** below the chosen floor brings that down, with no message. Raising it again
  doesn't bring it back.
- A removal's Undo is used up if the list is full when it's pressed. The page says that there's no
  room.

## Working on the code

The page is written in Stet, which `stet doc first page` teaches.

    stet test       # runs the tests, some of which need Chromium
    stet prove      # proves the claims
    stet release    # writes the site to site/dist

In site/src, `rules/` has the rules and their claims, `drawing/` turns them into shapes, and
`views/` has the markup. `state.stet` holds what's entered and all that follows from it.

- `rules/outlook.stet` judges one window, `rules/apartment.stet` joins them, and
  `rules/promises.stet` states the main rules from end to end.
- `rules/quantities.stet` describes each number that has a field, and `views/refusals.stet` tells of
  those that weren't used.
- `rules/parts.stet` and `editing.stet` add and remove windows and neighbors.
- `presses.stet` says what a new slider or picture has to do.
- `views/steps.tests` has the helpers that the page's tests share.

The spec functions, `rules/model.tests`, `rules/reckoning.tests` and `figures/wording.tests` are
second versions of the code on purpose, so don't merge them with it.

The page uses Stet's look, icons, tabs, dialog, toasts, range slider and data table. It leaves out
extra/zoomable, since the plan fits itself to the site and a drag there moves a building. It leaves
out extra/undo, since that goes back to a whole earlier study, and a drag's Undo has to keep newer
entries.
