# Reviews

The first review's bugs 1 to 3 and the second's bugs 1 and 2 have been fixed, and the others are
open. The owner has settled all five questions: each of those things stays as it is.

## 9 January 2027, of 13d4a1e

I drove the built page in Chromium with mouse, key and touch events. The answer, the chosen floor's
darkest day and days short, the floor that clears the neighbors, the reasons, the table's lowest
floors and the year's total all agreed with a model of my own, on over 120 generated studies. It
shares only the declination formula and the README's rules with the page. The studies had one to four
windows, one or two spans, every kind of season, the equator and the poles.

I also tried the spans' thumbs meeting and passing, double clicks, odd numbers and names, links that
were declined, undone or cut short, a saved study cut short, two tabs, printing, and the largest
study, which opens in about 1 s and takes 0.4 s for a change. Those were right. I found no wrong
figure for a study as it's stored. All four bugs are in how entries get there.

### Bugs, worst first

Each starts from the example.

1. **A typed number is lost, with no warning, when the plan is pressed next.**
   - Input: under Neighbors, choose The Maltings and type 120 in Height. Without pressing Enter,
     click Harbor Tower on the plan.
   - Right: The Maltings is 120 m high, and floor 30 is the lowest that meets the wish. That's what
     happens if Harbor Tower's button is clicked instead, and README.md says that what's entered is
     kept. The owner only allowed an unfinished number to be lost on a reload.
   - Seen: The Maltings is still 64 m high, and the page recommends **floor 16**. There's no message,
     and the field is now Harbor Tower's, so nothing shows the loss.
   - The same happens to Latitude 51.5 or Sun each day 6 before a click on a building (floor 16 in
     place of 19), and to a neighbor's Height before a click on the arrow.
2. **A click on a neighbor on the plan can move it by several meters.**
   - Input: a viewport of 1440 by 790 pixels, with scroll bars that take up room, and the Apartment
     tab open. Press The Maltings' number on the plan, let the mouse slip 1 pixel, and let go.
   - Right: it's chosen, and stays at 212° and 55 m, so the answer is still floor 16. A press that
     slips so little isn't a drag, and at 1400 by 900 it moves nothing.
   - Seen: the plan gets wider under the pointer, The Maltings goes to **217° and 53 m**, and the
     answer becomes **floor 17**. Quay House goes from 48 m to 39 m in the same way. A toast does say
     "Moved The Maltings", and offers Undo.
   - With a second window, it happens at 1400 by 900 and 1920 by 950 too.
3. **A refused number leaves no message if the next click is on a tab or another neighbor.**
   - Input: in an English browser, type 51,5 in Latitude, and click the Neighbors tab. Or type 1200
     in Harbor Tower's Height, and click The Maltings' button.
   - Right: the page says that it wasn't used, and which number still is. README.md says that a field
     that's finished with something it can't use "says so".
   - Seen: once the click is over there's no message, nor is there on going back to Latitude. The
     page goes on recommending floor 16 for latitude 43.7, where 51.5 needs floor 19.
4. **Undoing two removals, the older first, swaps the two, and that can change the figures.**
   - Input: turn Window 1 to 15°. Add "Lounge", facing 195°, 0 m away, and "Study", facing 195°, 20 m
     away at 285°. Remove Lounge and then Study. Press Lounge's Undo, and then Study's.
   - Right: all is as it was, since both were undone. On 21 December The Maltings takes 1 h 50 min,
     and Harbor Tower 1 h 46 min.
   - Seen: Study now comes before Lounge. The Maltings takes **2 h 29 min**, and Harbor Tower
     **1 h 7 min**. The sunny minutes are the same. Harbor Tower and The Maltings swap places, and
     so numbers, in the same way.

### For the owner to decide

- **Should an older build refuse a link with two spans?** README.md names this gap. I opened the
  ticket's case 1 in the build from before it (6132044). It said "Opened the apartment in the link"
  and "No floor meets the wish", where the answer is floor 15. Only the wish's sentence shows that
  the afternoon is gone. It matters if the site is ever rolled back.
- **Should a floor be said to clear the neighbors when its overhang is all that hides them?** A
  minute behind both goes to the overhang. With an overhang 10 m deep at the equator, I got "Floor 1
  clears the neighbors" for a floor with no sun in the wish's hours, 12 m from a building 32 m high.
  That follows the rules, but a buyer could take it for an open view.

## 9 January 2027, a second review, of 4453f84

I looked where the first review didn't, in the built page in Chromium. Its four bugs aren't repeated
here, and the code hasn't changed since. Touch was emulated, and no real phone was tried.

These were right:

- The skyline's drawing against the words under it, at about 2,600 moments on 150 generated sites.
  They had round numbers and the limits' extremes, so that walls lie flush and windows on outlines.
- 500 drags on the plan, mixed with removals, Undos and changes from another tab, many in mid-drag.
  Nothing panicked, and a reload gave the same answer.
- Storage that's blocked or full, a tab that's frozen or brought back by Back, and Back and Forward
  while a link asks its question. Links with a query or stray characters, and one-window links and
  saved studies in the old format.
- A typed number followed by Undo or a tap on a button, a name entered through an input method,
  sorting the months, and a PDF printed from dark mode.

I found no wrong figure for a study as it's stored, by README.md's rules.

### Bugs, worst first

Each starts from the example.

1. **Scrolling with a finger overwrites an entry, if the swipe begins on a slider.**
   - Input: a touch screen of 390 by 800 pixels. Under Neighbors, put a finger on the track of Harbor
     Tower's Height slider, a quarter of the way along, and swipe straight up to scroll the page.
   - Right: the page scrolls, Harbor Tower is still 112 m high, and the answer is still floor 16.
     Nothing was entered.
   - Seen: the page scrolls, Harbor Tower becomes **56 m** high, and **floor 12** is recommended.
     That's saved. There's no message and no Undo, and the answer is off the screen at the time.
   - The same swipe turns Latitude from 43.7 to −40 and the window from 195° to 77°, and ends the
     wish's hours at 14:30. It happens on a tablet of 820 by 1180 too. A bare slider in Chromium does
     the same, but here they run down the middle of the form, where a thumb scrolls.
2. **Scrolling with a finger changes the floor, if the swipe begins on the floors' bars.**
   - Input: at 390 by 800, put a finger in the middle of the bars, and swipe straight up 200 pixels.
   - Right: the page scrolls, and stays on floor 12. A test in `ladder.tests` says so too: "a tap
     chooses a floor, but a touch that turns into a scroll doesn't".
   - Seen: the page scrolls, and goes to **floor 20**, or to floor 32 after a quick flick. That's
     saved, with no message. The bars are 316 pixels wide there, so a buyer who scrolls down from
     the answer is likely to read another floor's day and year.
   - A swipe on the year's chart changes the day in the same way (21 December to 2 July), and one on
     the skyline changes the time.
3. **Of two links that are opened together, one replaces the other without asking.**
   - Input: copy a link with latitude 51.5, and one with latitude 35. In a browser that has nothing
     saved, open them in two background tabs within 0.2 s, as when opening a folder of bookmarks.
   - Right: one opens, and the other asks first, as it does if they're 0.5 s apart. README.md says
     that a link "asks before it replaces anything but the example".
   - Seen: in 12 tries of 12, neither asked. Both tabs say "Opened the apartment in the link", and
     **both show the same apartment**. So the tab for 51.5, which needs floor 19, can show floor 12.
4. **Up a floor can jump to the top floor.**
   - Input: a viewport of 1152 by 744 pixels, with scroll bars that take up room. Go to floor 10.
     Click Up a floor, 3 pixels or more below its middle, and click again without moving the mouse.
   - Right: floor 11, and then floor 12.
   - Seen: floor 11, and then **floor 32**. The button has moved up 21 pixels, and the bars are under
     the pointer. From the button's very middle, the second click does nothing.
   - Few widths do this. The button also moves at 375, 744 and 1133 pixels, but not at 1280 or 1366.
5. **A German browser refuses a latitude with three decimals, however it's written.**
   - Input: with the browser's language set to German, enter 43,653 in Latitude, and then 43.653.
   - Right: 43,653 is used. README.md says that a decimal comma is read if the browser's language
     has one, and -33,87 is.
   - Seen: each gets "That wasn't used, and 43.7 is still in use. Enter a number from -90 to 90." A
     second notice says to "Write 43653 or 43,6530". A French browser refuses 43,653 too.
6. **The printout parts a neighbor's distance from its unit, if its name is in Arabic or Hebrew.**
   - Input: rename Quay House to برج خليفة, and print.
   - Right: its line on the last page has the name, and then "48 m away at 128°".
   - Seen: from left to right, it has "48 :", the name, and then "m away at 128°".

### For the owner to decide

- **Should the page say that its sun is Greenwich's?** README.md names this gap, but the page only
  warns of other years. I mirrored the example to Sydney: latitude −33.9, the window at 345°, and the
  neighbors at 12°, 328°, 52° and 286°, each rotated 165°. For 3.5 h in autumn, the page recommends
  floor 11. By a model of my own with the sun for Sydney's longitude, that floor has 3 h 26 min on
  1 March 2028, so floor 12 is needed, and floor 13 in the next three years. In winter, no floor's
  darkest day lost a minute, there or in Toronto, London or Vancouver.
- **Should the chosen floor come back when Top floor does?** On floor 30, I moved the Top floor slider
  down to 27 and back to 32. The page was left on floor 27, and didn't say so.
- **Should an Undo be used up when there's no room for it?** With four windows, remove one, add
  another and press Undo. The page says "There's only room for 4 windows", and the Undo goes, so the
  removed window can't be had back by making room.
