# Sunlight on the Balcony

Will an apartment that isn't built yet get winter sun? This page works out the direct sun at its
window for every minute of the year, and finds the lowest floor that gives a buyer what they want.
It runs in the browser, with no server.

    stet run --watch    # serves it at http://127.0.0.1:8080
    stet test           # runs the tests, some of which need Chromium
    stet prove          # proves the claims
    stet release        # writes the site to site/dist

It's written in Stet, whose pages are experimental. It has only been tried in Chromium.

## Using it

The page opens with an example. Replace its figures under three tabs, and the answers follow.

- **Apartment** has the latitude, the window's direction, the floor and the balcony overhang.
- **Neighbors** has up to ten buildings. They can also be dragged on the plan, as can the arrow that
  turns the window. The plan's shadows are those at the window's height.
- **Buyer's wish** has the hours of sun a day, the season, and which times of day count.

The answer is at the top, with the lowest floor where no neighbor takes any of that sun. Below it is
the skyline from the window: drag the sun along its path, play the day, or pick a floor from the
bars beside it. Then come any day's sunny periods, a chart of date against solar time, and a table
of the months. What's entered is kept in the browser, and **Copy link** or **Print** gives it to the
buyer.

## The rules

These are proved, for the functions that the page gets its figures from.

1. **Each daylight minute is counted once.** A day's periods cover every minute once, and say what
   the light is then. The sunny minutes and those of each obstacle add up to the daylight. An
   obstacle is only blamed if it's found to be in the way, and a minute is sunny just when none is.
2. **Sun behind the window's own wall never counts.** Every daylight minute whose sun isn't in front
   of the wall is put down to the wall, and no other is.
3. **A floor is recommended only if it meets the wish on every day of the season.** It's a floor
   that the building has, none below it meets the wish, and all above it do. If none is recommended,
   none meets it. No day of the season has less sun than the one that's called a floor's darkest.
4. **A floor is said to clear the neighbors** just when no minute of the season, within the wish's
   hours, is lost to one.

The proofs take the geometry as given. These are only tested:

- Where the sun is, against almanac figures and the sunrise equation.
- Which way the wall faces, whether a building or the overhang is in the way, and which building is
  the nearest. A second model, worked out with different mathematics, has to agree on every minute
  of a day on generated sites. It shares the formula for the sun's declination.
- Which dates a season has, the count of days on which a floor falls short, and the totals for
  months and the year.
- All that's drawn and written. The example's figures are compared with those of a separate program,
  which isn't kept here. On generated sites, the skyline's outlines and the plan's shadows have to
  agree with the count.

## What the brief left open

- The sky is clear, the ground is level, and the neighbors are boxes. Lengths are in meters.
- A minute is sunny if, halfway through it, the middle of the sun can be seen from the middle of the
  window, 1.2 m above the floor. There's no refraction, so a day is some minutes shorter than in an
  almanac. The window has no reveal, and the balcony has no railing or side screens.
- Times are solar. The calendar is that of 2028, so that a winter includes 29 February.
- Floor 1 is at street level. Every floor has the same height and overhang, the top one included.
- If several things hide the sun, the minute goes to the wall, then the overhang, then the neighbor
  whose entered distance is least.
- A season is three whole months, such as December to February, and is half a year later south of
  the equator. Latitude 0 counts as north. Any other run of dates can be chosen. A wish's sun
  needn't come in one stretch.
- Tabs of one browser share what's entered. Opening a link replaces it, and offers Undo.

## The code

In site/src, `rules/` has the rules and their claims, `drawing/` turns them into shapes, and `views/`
has the markup. `state.stet` holds what's entered and all that follows from it.

The page uses Stet's look, icons, tabs, toasts, range slider and data table. It leaves out
extra/zoomable, since the plan fits itself to the site and a drag there moves a building, and
extra/undo, since each change that loses something has Undo on its toast.
