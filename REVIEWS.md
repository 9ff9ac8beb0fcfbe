# Reviews

## 2027-01-09, at 9808f20

There are two bugs, both in rare corners. No departure time, total or original cause was wrong.

### What was tried

All of it was on the page from `stet build`, in Chromium.

- About 8,000 steps on 585 generated days, compared with a new model of README.md's rules. The steps
  were swaps of both kinds, holds, releases, slides, and 982 keeps with Undo and Redo, 192 of them
  with kept turns. The times, totals, hours, trails, numbers of origins, swaps offered, prices and
  struck-out moves all agreed. Both bugs were found apart from this.
- Odd numbers and times in the forms, saving each of the sample's forms unchanged, double clicks,
  shortcuts behind a form, and renumbering or removing a flight that a move names.
- Files that are empty, cut short or of the wrong kind, or have a byte order mark or odd names. An
  unreadable saved day, full storage, two tabs, and Download, Blank day and Open.
- Days of about 400 flights, with up to 4,000 connections, 50 disruptions and 40 moves.

In the days below, unless they say otherwise, each flight takes 60 minutes and has 100 passengers.
Each aircraft starts where its first flight leaves, with 150 seats, a range of 300 and a turnaround
of 30. Crews need 30 minutes, and so do connections, which have 10 passengers.

### Bug 1: a hold that's possible again stays struck out, and keeping drops it

**Input.** Flight 1 is DEN to ORD at 08:00 (N1, A), 2 is SFO to DEN at 10:00 (N2, B), and 3 is ORD to
SFO at 09:00 (N3, C). The connection from 1 to 3 isn't held, and the one from 3 to 2 is. A leak holds
N1 from 07:00 until 14:00. Swap N2 onto 1, and keep it. Then center 3, and:

1. Release 2 from waiting for 3.
2. Hold 3 for passengers from 1. The day has 450 minutes of delay and 1 missed connection.
3. Hold 2 for passengers from 3.
4. Release 2 from waiting for 3, which takes step 3 back.

**The right answer.** After step 4 the same two moves are being tried as after step 2, so both should
stand, with 450 minutes and 1 missed connection. README.md says that moves are checked again whenever
a hold changes, and only strikes out one that's no longer possible.

**What it did.** The hold of 3 stays struck out: "No longer possible. Flight 3 can't be held for 1,
which has to wait for 3." That's false by now, and the same screen offers that very hold, as "Adds 240
min". The totals are 210 minutes and 2 missed connections. Keeping says "1 move was kept, and 1 move
was dropped", and saves the connection from 1 to 3 as not held.

Step 3 is wrong too. README.md says that a hold that would make a flight wait for itself isn't
offered. This one is offered as "Saves 180 min", with no word that it will strike out step 2's hold,
which is where that saving comes from.

### Bug 2: "No single swap or release on its trail would help it", when one would

**Input.** Crew A ends at 12:00, and works three flights: 1 is DEN to ORD at 06:00 (N1), 2 is ORD to
DEN at 08:00 (N2), and 3 is DEN to SFO at 10:00 (N3). N1 has 100 seats, and flight 2 has 150
passengers. A leak holds N1 from 05:00 until 08:00, and a check holds N2 from 09:00 until 12:00.
Center 2, which is 240 minutes late and out of hours by 60. Its trail shows flights 2 and 3.

**The right answer.** "Swap N1 onto flight 3" should be suggested. Flight 3 is on the trail, and rule
10 says that the moves on its trail that bring a flight within hours are suggested. Trying that swap
from flight 3 gives flight 1 to N3. Then 2 leaves on time, and the day goes from 570 minutes of delay
and 2 flights out of hours to none of either.

**What it did.** It suggests nothing for 2, and says "No single swap or release on its trail would
help it." By the new model, this happens to about 1 in 57,000 generated flights that are late or out
of hours.

### For the owner to decide

Each was seen. They're gaps that README.md or a claim leaves, and aren't counted as bugs.

1. **A suggestion can push a flight much further out of hours, without a word.** Flight 1 is DEN to
   ORD at 08:00 (N1, A), and 2 is DEN to SFO at 10:00 (N2, B). B ends at 10:55, and a leak holds N1
   from 07:00 until 14:00. Flight 1's suggestion is N2: "Saves 120 min, misses no more connections".
   It takes flight 2 from 5 minutes out of hours to 245. Should its price say so?
2. **A dense day with a repair is slow.** An earlier ticket asked for centering in under a second at
   400 flights. Take 50 aircraft that each make four round trips to one hub, with each arrival held
   for by several of the next departures, and a leak on one aircraft until 10:00. Centering a late
   evening flight, and each step of the slider, takes 0.8 s with 400 connections, 2.6 s with 1,000
   and 10 s with 2,000. With fog on all the first flights in place of the leak, none takes over 0.5 s.
   Should README.md limit connections too, or should this be made faster?
3. **A kept turn outlasts a change of timetable.** On bug 1's day, keep the swap, and then make flight
   2 due out at 20:00. Flight 1, due at 08:00, leaves at 21:30 "because of Tight turnaround". Only the
   editor mentions the kept turn. Should Explore mention it too?
4. **An aircraft swap can hand on a jump,** where a crew swap is refused. N1 has 1, DEN to ORD at
   08:00, and 2, BOS to JFK at 12:00, and leaks from 07:00 until 14:00. A spare at DEN, N2, is
   suggested for 1, and takes both. The warning about flight 2 goes on naming N1.
5. **A struck-out move comes back on another flight.** On the sample, swap N79LK onto 204, remove 204,
   and renumber 804 as 204. The swap stands again, on the Las Vegas flight.
6. **Moves on the unedited sample are lost without a question,** by Blank day and then a reload.
7. **Rule 4's limit is as README.md says.** With the fog renamed, 204, Denver to Phoenix, is late
   because of "Fog in Denver, 3 flights back, in a city it never visits".

One message misleads: a file saved as Latin-1, with a crew named Müller, is refused as "empty".

## 2027-01-09, a second review, at ab1d34b

There are two more bugs. One gives wrong times without a warning, in a rare corner, and the other is
only in how the trail scrolls. The numbers go on from the review above, and so do its defaults for
flights, aircraft and crews. The code hasn't changed since then.

### What was tried

All of it was on the page from `stet build`, in Chromium, and mostly where that review didn't look.

- The words for 2,129 flights on 300 generated days with no moves, against a new model: each
  headline with its flights back and rule 4, how each link stands in both lists, and each
  disruption's reach and cost. All agreed.
- About 11,000 random steps across both screens, with edits, Open, and Undo and Redo from one day to
  another. Nothing panicked, and each of 187 last screens was the same after a reload.
- Edits after keeping. Sliders by mouse and by keyboard, with ends between their steps. The search
  box, the tables' searches, sorts and filters, and the forms' lists by keyboard.
- Widths from 360 to 3,440 pixels, dark mode and long names. Storage that's blocked, going Back to a
  tab after another has saved, and opening one file twice.
- A day of 400 flights with kept turns and 30 moves.

### Bug 3: after keeping a swap, renumbering a flight changes when flights leave

**Input.** Flight 1 is DEN to ORD at 10:00 (N1, A), and 2 is ORD to DEN, also at 10:00 (N2, B). Crew
B starts at 14:00. Center 2, try its suggestion, "Swap crew A onto flight 2", and keep it. Flight 1
leaves at 10:00, and 2 at 11:30. Then, in the editor, change flight 1's number to 9, and nothing else.

**The right answer.** Flight 9 leaves at 10:00, and 2 at 11:30. A flight's number has no part in rule
1, and by rule 11 every kept flight leaves when it was to. Crew A is in Denver, and was only given 2
because it lands in Chicago at 11:00. The page gives this answer if the swap is still being tried.

**What it did.** Flight 2 leaves Chicago at 10:00, on time, with crew A. Flight 9 leaves at 11:30, "90
minutes late because of Tight crew change before 9 in Denver". There's no warning, and the totals
don't change, so nothing shows that the plan for the next shift has been turned around.

A kept aircraft swap does it too. Flight 1 is SFO to DEN at 10:00 (N2, A), 2 is DEN to ORD at 10:00
(N1, B), and a leak holds N1 from 07:00 until 14:00. Swap N2 onto 2, keep it, and renumber 1 as 9.
The two departures trade places again, though here the page warns that N2 jumps.

### Bug 4: the centered flight can be out of sight on its own trail

**Input.** The window is 2,560 pixels wide. N1 and crew A work flights 1 to 10, back and forth between
DEN and ORD, every 90 minutes from 06:00. Fog holds 1 until 07:00. Center 10.

**The right answer.** The trail scrolls to show flight 10, as it does at 390, 1,440 and 1,920 pixels.
Following a delay from the centered flight is what the trail is for.

**What it did.** It shows flights 1 to 8, with neither the fog nor flight 10. Centering 9 leaves that
out of sight too, and 8 is cut off. It's the same at 3,440 pixels. Scrolling by hand reaches them.

It can happen in a narrow window too. On the sample at 360 pixels, center 101, scroll its trail to
the right end, and find 201 in the search box. The trail stays scrolled, with 201 off its left edge.

### For the owner to decide

Each was seen, and none is counted as a bug.

8. **A small change of timetable can turn a kept swap around, without a word.** On bug 3's first day,
   make flight 1 due out at 09:55. Keep the same swap, and then move 1 to 10:05. Crew A now begins in
   Chicago, 2 leaves on time, and 1 is 85 minutes late. While the swap is only being tried, the same
   edit leaves 1 on time and 2 at 11:35. This follows README.md, since neither flight got a kept
   turn. Should a kept swap keep its order here too, or its crew's base?
9. **Removing a flight removes its connections, and doesn't say so.** On the sample, removing 303
   also removes the connections to 404 and 702. The message is "Removed flight 303", and README.md
   doesn't mention it. Undo is offered, but entering 303 again wouldn't bring them back.
10. **A misspelled field in a file is dropped in silence.** In a file of the sample, write Amari's
    `end` as `ends`. It opens, and no flight is out of hours. Should a field that isn't known be
    refused?
11. **Kept turns slow the sliders.** On a hub day of 400 flights and 400 connections, with 30 holds
    being tried, a step of a slider takes about 0.3 s. With four kept turns, from one kept swap, it
    takes 1.2 to 2.3 s. Centering stayed under 0.3 s.
12. **A new flight is filled in from the first aircraft that's passed.** On the sample, add a flight,
    and go down the list of aircraft to N73LK with the arrow keys. The form has N71LK's airport, crew
    and time: ATL, Baptiste and 22:05. Saving it does warn that N73LK jumps.

Sorting the disruptions by "Until" puts 00:30+1 before 08:30.
