# Reviews

## 9 January 2027, of 13d4a1e

I drove the built page in Chromium with mouse, key and touch events. The answer, the chosen floor's
darkest day and days short, the floor that clears the neighbors, the reasons, the table's lowest
floors and the year's total all agreed with a model of my own, on over 120 generated studies. It
shares only the declination formula and the README's rules with the page. The studies had one to four
windows, one or two spans, every kind of season, the equator and the poles.

I also tried the spans' thumbs meeting and passing, double clicks, odd numbers and names, links that
were declined, undone or cut short, a saved study cut short, two tabs, printing, and the largest
study, which opens in about 1 s and takes 0.4 s for a change. Those were right. I found no wrong
figure for a study as it's stored. All four bugs are in how entries get there.

### Bugs, worst first

Each starts from the example.

1. **A typed number is lost, with no warning, when the plan is pressed next.**
   - Input: under Neighbors, choose The Maltings and type 120 in Height. Without pressing Enter,
     click Harbor Tower on the plan.
   - Right: The Maltings is 120 m high, and floor 30 is the lowest that meets the wish. That's what
     happens if Harbor Tower's button is clicked instead, and README.md says that what's entered is
     kept. The owner only allowed an unfinished number to be lost on a reload.
   - Seen: The Maltings is still 64 m high, and the page recommends **floor 16**. There's no message,
     and the field is now Harbor Tower's, so nothing shows the loss.
   - The same happens to Latitude 51.5 or Sun each day 6 before a click on a building (floor 16 in
     place of 19), and to a neighbor's Height before a click on the arrow.
2. **A click on a neighbor on the plan can move it by several meters.**
   - Input: a viewport of 1440 by 790 pixels, with scroll bars that take up room, and the Apartment
     tab open. Press The Maltings' number on the plan, let the mouse slip 1 pixel, and let go.
   - Right: it's chosen, and stays at 212° and 55 m, so the answer is still floor 16. A press that
     slips so little isn't a drag, and at 1400 by 900 it moves nothing.
   - Seen: the plan gets wider under the pointer, The Maltings goes to **217° and 53 m**, and the
     answer becomes **floor 17**. Quay House goes from 48 m to 39 m in the same way. A toast does say
     "Moved The Maltings", and offers Undo.
   - With a second window, it happens at 1400 by 900 and 1920 by 950 too.
3. **A refused number leaves no message if the next click is on a tab or another neighbor.**
   - Input: in an English browser, type 51,5 in Latitude, and click the Neighbors tab. Or type 1200
     in Harbor Tower's Height, and click The Maltings' button.
   - Right: the page says that it wasn't used, and which number still is. README.md says that a field
     that's finished with something it can't use "says so".
   - Seen: once the click is over there's no message, nor is there on going back to Latitude. The
     page goes on recommending floor 16 for latitude 43.7, where 51.5 needs floor 19.
4. **Undoing two removals, the older first, swaps the two, and that can change the figures.**
   - Input: turn Window 1 to 15°. Add "Lounge", facing 195°, 0 m away, and "Study", facing 195°, 20 m
     away at 285°. Remove Lounge and then Study. Press Lounge's Undo, and then Study's.
   - Right: all is as it was, since both were undone. On 21 December The Maltings takes 1 h 50 min,
     and Harbor Tower 1 h 46 min.
   - Seen: Study now comes before Lounge. The Maltings takes **2 h 29 min**, and Harbor Tower
     **1 h 7 min**. The sunny minutes are the same. Harbor Tower and The Maltings swap places, and
     so numbers, in the same way.

### For the owner to decide

- **Should an older build refuse a link with two spans?** README.md names this gap. I opened the
  ticket's case 1 in the build from before it (6132044). It said "Opened the apartment in the link"
  and "No floor meets the wish", where the answer is floor 15. Only the wish's sentence shows that
  the afternoon is gone. It matters if the site is ever rolled back.
- **Should a floor be said to clear the neighbors when its overhang is all that hides them?** A
  minute behind both goes to the overhang. With an overhang 10 m deep at the equator, I got "Floor 1
  clears the neighbors" for a floor with no sun in the wish's hours, 12 m from a building 32 m high.
  That follows the rules, but a buyer could take it for an open view.
