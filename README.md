# Why This Flight Is Late

A delay explorer. It follows aircraft, crews and connecting passengers from flight to flight, to
find where a delay began and how far it will spread. It opens on a made-up day in which the 18:00
from New York to Boston is 65 minutes late because of morning fog in San Francisco.

It's a web page with no server, written in Stet. Stet's pages are experimental, and this one has
only been tried in Chromium.

    stet run --watch    # serves it at http://127.0.0.1:8080 (needs Node 22.15 or later)
    stet prove          # proves the claims
    stet test           # runs the tests (needs Chromium)
    stet release        # writes the site to site/dist

## Using it

- **Center a flight** from the trail, the timeline or the search box. Follow what it's waiting for,
  or move on to the flights that wait on it. `[` and `]` walk the trail, and `?` lists the keys.
  The trail scrolls to show the flight each time that it's centered, and can then be scrolled away.
- **Try a move.** Swap an aircraft or a crew, release a passenger hold, or hold a flight for
  passengers who would miss it. Before and after you try it, each shows the minutes saved, the
  connections missed, and the flights that it puts out of hours, takes further out of them or brings
  within them. Each can be taken back.
- **Keep these moves** once they're decided. They become part of the day, so the editor and Download
  have them. It's an edit, and one Undo brings back the day and its moves.
- **Watch the crews' hours.** A flight that's out of hours is marked in its headline and on the
  timeline, and the day's totals link to it. "By crew" shows each crew's hours, and the reserves.
- **Slide the end of a disruption,** and watch the day change.
- **Edit the day** to enter your own flights, aircraft, crews, connections and disruptions. The day
  and your moves are kept in the browser. Download saves the day to a file, without the moves that
  are only being tried.
- **Replace the day** with Blank day, Sample day or Open. Each asks first, and offers to download the
  current day, unless that's empty or the unedited sample. Trying a move isn't an edit, but keeping
  one is, and so is a slide. A sample that was saved before crews had hours counts as a day of your
  own.
- **If the saved day can't be read,** the page says so, and offers its text as a download. You can
  go on working, and the offer stays until you discard the text.

## The rules

1. A flight leaves at the latest of its scheduled time and the times its required links are ready.
   Its aircraft and its crew are ready when their last flight has landed and the time that they need
   has passed. So are connecting passengers, who are only required if the flight is held for them. A
   disruption is a link that's ready when it ends.
2. Tied causes are all shown, and each is followed back to its own origin.
3. Aircraft can be swapped only when both are at the same airport and suit the flights.
4. A disruption is said to be "in a city it never visits" by one rule. Take the flights on the
   centered flight's trail that have the disruption as a cause, tied or not. The words are said only
   if none of them leaves from or lands at either of the centered flight's two airports. Each
   original cause is judged by itself, and a tight link or a crew's start by its own airport, which
   is known.
5. A disruption holds either the flights that it names, or one aircraft from a start until a later
   end. That aircraft doesn't take off from the start minute up to the end, whatever it's swapped
   onto. A flight that would leave in that span waits for the end, with no turnaround added, and one
   that has left goes on. The disruption is a required link of each of the aircraft's flights that
   leaves at or after its start. No flight waits longer than its links require.
6. A crew may have a base, a start and an end, up to 23:59+1, and an end has to be after the start.
   With no base, it begins where its first entered flight leaves. A reserve has a base and no
   flights. The start is a required link of the crew's first flight, after any swaps, with no time
   added, and as a cause it's an original one.
7. A flight is out of hours if it lands after its crew's end. It still flies as forecast, and is
   marked with the minutes.
8. Two crews can be swapped if both are on the ground at the flight's airport at the same time, while
   its own crew waits for it, in the forecast just before the swap. A crew is at its base from its
   start, or else from 00:00. They trade all that they have left at the last such moment. Aircraft
   stay with their flights, and each crew needs its own time between flights. The swap is refused if
   any traded flight would be out of hours just after it, or would leave from where its new crew
   isn't.
9. Releases come first, wherever they are in the list. Then come the holds, and then swaps of both
   kinds, in the order tried.
10. Every swap or release on a flight's trail, before it or after it, is suggested if it gets the
    flight away sooner. For a flight that's out of hours, late or not, so are those that bring it
    within hours, and they come first. No move is suggested that puts a flight out of hours.
11. Keeping makes the moves that stand part of the day, drops those that are struck out, and empties
    the list. Scheduled times stay as they were entered, and every flight leaves when it was to. The
    kept day is the new starting point, so a kept move is never struck out.

Rule 4 has a limit: the page isn't told where a disruption is, and doesn't guess from its name or
kind. So it leaves the words out in some places where they'd be true. They're never false of a
disruption that's at one end of any of those flights, but flights off the trail aren't looked at. If
the sample's fog were really in Denver, flight 204 out of Denver would still get the words, since the
fog reaches it only from 201, San Francisco to Seattle. Two airports in one city, such as ORD and
MDW, count as two cities. The map marks where a held flight waited.

The owner has settled these questions that the brief left open.

- "At the same airport" means on the ground there at the same time, in the forecast just before the
  swap. An aircraft that leaves before the other lands can't be swapped with it.
- An aircraft or a crew that would have to jump between airports only gets a warning, since a day
  passes through such states while it's being entered.
- So does a connection that has more passengers than one of its flights, or whose second flight is
  due out before the first is due in. It's still counted.
- A crew swap that would hand an entered jump to the other crew is refused, naming the crew and the
  flight. A jump in flights that aren't traded stops nothing.
- All airports share one clock. A disruption can end as late as 23:59+1, and a plain 00:30 means this
  morning.
- A disruption follows its aircraft's tail when that's changed, and the aircraft can't be removed.
- Names that differ only in case are different names.
- The trail shows only causes. If fog ends just as a leak starts, the leak is the only cause, and the
  fog "Delays nothing directly", though the day may save hours without it.
- On the trail, every link has a symbol that can be seen, on a line that can be told from the others.

Where else the brief was silent, the page decides as follows.

- An aircraft swap trades the rest of both aircraft's days, and crews stay with their flights. An
  aircraft suits a flight if it has the seats and the range, and it has to suit every flight that it
  takes.
- A crew's "first entered flight" is the first that it works in the day as it's entered, before any
  swap that's being tried. A crew with no base and no flights is nowhere, and can't be swapped. One
  whose flights have all been swapped away is still at its base, and is shown as a reserve. Keeping
  those swaps writes that base in.
- If the kept moves cancel out, the sample is still the unedited sample, and is replaced without a
  question.
- Each aircraft and crew works its flights in the order that they're due out. But a swap can give it
  a late flight after one that's due out later, and keeping the swap keeps that order. Such flights
  have a *kept turn*, which stays through edits and downloads until it's given up in the flight's
  form. A flight that has none goes before the first of them that's due out later than it is.
- Flights that a kept swap leaves with one aircraft or crew, and that are due out at the same minute,
  have kept turns too, unless both were entered for it. So renumbering a flight never changes the
  order that the swap gave. An older version of the page gave such flights no turns, and in a day
  that it kept they count as entered for the same minute.
- No flight may wait for itself, as it would if it were held for a flight that its own aircraft is
  to fly afterward. That can only come of kept turns. Such a hold isn't offered, even to undo a
  release, and is struck out if it's already being tried. "Take back" always works, and may leave a
  hold struck out. An edit or a file that would make a flight wait for itself is refused.
- Four suggestions are shown. Any others that bring the flight within hours are folded below them.
  If a trade can be made from two flights on the trail, each is a suggestion.
- "Original causes" has the disruptions, and then the five other causes that delay the most flights,
  with the rest folded away. The totals above it have a fixed height, and their links scroll, so that
  a slider stays under the pointer. The moves that are being tried are below it.
- Moves are checked again whenever the day or a hold changes. One that's no longer possible is struck
  out and has no effect. A move that would rule out a swap that's being tried says so. Moves follow
  a flight, an aircraft or a crew that's renamed.
- A move's share of the saving is what it adds to the moves before it. If a swap needs a later hold
  or release, those are all counted first. If a hold needs a later release, the releases are counted
  before the holds.
- What the day saves without a disruption is found with the moves checked again. It can be a loss, if
  a swap depends on the disruption.
- If the centered flight isn't in the day, the most delayed one takes its place, and stays centered.
- An original cause is a disruption, a crew's start, or a link that the timetable leaves too little
  time for.
- "Minutes saved" is the change in the sum of every flight's departure delay. A connection is missed
  if its passengers are ready after their flight leaves, and they aren't followed any further.
- A move takes a flight further out of hours if it's out of hours before the move, and by more after
  it. The price counts those flights and adds up their extra minutes, and nothing offsets them. Such
  a move is still suggested, and ranks no lower for it.
- Flights are scheduled within one day, and may be late into the next. So a disruption that holds an
  aircraft may start after midnight too.
- Links between the same two flights share one line on the trail, with their symbols side by side.
- An edit is refused if it would repeat a name, leave a flight without its aircraft or crew, or
  leave a connection whose flights don't meet in order. They do if the second leaves from where the
  first lands, and is due out later than the first is due out. An aircraft that's entered for a flight
  that it doesn't suit only gets a warning.
- A form isn't saved if another tab has changed or removed its record since it was opened.
- Any three letters make an airport. The map knows 32 in North America, and lines up others below it.

## Limits

- Flights that are entered for the same minute are worked lowest number first.
- Changing when a flight is due out can reorder flights that have no kept turn, even after a kept
  swap.
- Removing a flight removes its connections.
- A field in a file that isn't known is ignored.
- The page is meant for about 400 flights and 400 connections. More held connections, or many holds
  on a day with kept turns, can take seconds.

## What's proved, and what's only tested

These are proved for every day and every list of moves.

- **Days.** A day is accepted when, and only when, all of these are true. It can then be forecast,
  whatever moves are tried on it.
  - It repeats no name, and has every flight, aircraft and crew that it names.
  - No flight lands where it left, and each connection's flights meet in order.
  - A disruption that holds an aircraft names no flights, and ends after it starts.
  - A crew that has a start and an end ends after it starts.
  - No flight waits for itself. With no kept turns none can, since flights are then worked in the
    order that they're due out.
- **Departures.** Every forecast keeps rule 1, with no required link left out and none made up. No
  aircraft takes off while a disruption holds it. At every minute that a flight waits, one of its
  links isn't ready, and a disruption that hasn't started doesn't count as one. No aircraft or crew
  takes off before it has landed from its earlier flights, no crew takes off before its start, and
  passengers who are held for never miss their flight.
- **Hours.** The flights that are found to be out of hours are exactly those that land after their
  crews' ends, and the minutes are the difference. That the page marks each is only tested.
- **Causes.** A late flight's causes are exactly the links that are ready at the minute it leaves.
  Its origins are exactly the disruptions, the crews' starts, and the links that the timetable leaves
  too little time for, that its causes lead back to, down every side of a tie. Every late flight has
  an origin, and no other flight has one. The list of what a flight waits for has every required
  link. It marks each cause, and calls it tied only when there's another. Its rows for connections
  that aren't held are only tested.
- **Trails.** A trail has exactly the flights that a chain of causes joins to the centered one, going
  back or going on. An origin spreads to exactly the flights that have it as one. "In a city it never
  visits" is decided by rule 4, and "flights back" is the shortest way to a flight that the origin
  struck. That there is such a flight on the trail is checked on every call.
- **Aircraft swaps.** One is accepted when, and only when, there's a moment at which the flight's
  aircraft is waiting for it at its airport, a different one is standing there too, and each has the
  seats and the range for all that it would take over. The chosen flight gets the other aircraft, and
  the two trade all that they have left at the last such moment. Nothing else about a flight changes,
  none is lost, and each crew works its flights in the same order.
- **Crew swaps.** One is accepted when, and only when, rule 8 allows it. The chosen flight gets the
  other crew, and the two trade all that they have left at the last moment that they're together.
  Nothing else about a flight changes, none is lost, and each aircraft flies its flights in the same
  order. Just after the swap, no traded flight is out of hours or leaves from where its crew isn't,
  which is checked on every call, and no other flight has become a jump for its crew. A crew with no
  base begins where its first entered flight leaves, whatever is swapped.
- **Swaps of both kinds.** If no aircraft had to jump between airports before, none has to afterward,
  and the same goes for crews. If an aircraft already had to, a swap may hand its jump to another.
  Which reason is given for a refusal is only tested.
- **Moves.** They're made in the order of rule 9, but for a hold that a later release undoes. A move
  is struck out when, and only when, it's impossible as its turn comes, and a hold that's struck out
  is still impossible beside all those that stand. Each connection is held as its last move says,
  unless holding it beside those would make a flight wait for itself. Which holds are offered is only
  tested.
- **Keeping.** A kept day is always accepted. Each flight has the scheduled time, the aircraft, the
  crew and the departure that it had just before keeping. Each connection has the same hold, and each
  crew begins at the same airport. However a day is renumbered once it's kept, each aircraft and crew
  takes its flights in the same order, but for two that were entered for it and for the same minute,
  and didn't both have a kept turn. Three things are only tested: that the editor's rows stay in their
  order, which other flights get a kept turn, and where one goes among kept turns after any
  other edit.
- **Figures.** The missed connections are exactly those whose passengers are ready too late. Between
  any two forecasts, the minutes saved, the connections lost and rescued, and the flights put out of
  hours, taken further out or brought within them are as defined above, with each one's extra
  minutes. Each suggestion's figures are checked, on every call, to put no flight out of hours. That
  a move's figures come from the right two forecasts is only tested.

The proofs stop at the values that the rules return. That the page passes them the right day and
flight is only tested, and so are all its words and drawings, including that it shows every tied
cause. That the page holds only an accepted day is checked at run time, whenever one is edited,
opened or read back from the browser.

These are only tested too: which swaps and suggestions are listed and in what order, each move's
share of the saving, the warning that a move rules out a swap, what a disruption costs, the warnings
about a day, which flight is centered, editing, saving, Undo, the button that keeps the moves and its
message, asking before a day is replaced, and that older files and saved days open as they did.

- A slow model, which shares no code with the rules, plays generated moves on generated days. Those
  have ties, unsorted flights, aircraft and crews that jump, reserves, repairs that overlap, and
  delays past midnight. The departures, the hours, the swaps, the offers, the scoreboard and what a
  disruption costs are compared with it. A second model watches the clock.
- The same model checks days whose moves are kept, three times over, and days with any kept turns.
- To stay quick, suggestions skip the moves that can't mend all of a flight's causes, or change what
  becomes of another move. On generated days, none that's skipped would have helped, anywhere on the
  trail, whatever is being tried or is struck out.
- On generated days that are full of ties, nothing on the trail covers a symbol, no line passes behind
  another flight, and no two lines run together.
- On generated days whose disruptions are each at a known end of the flights that they hold, no
  flight is told that it never visits a city that it leaves from or lands at.
- Page tests read back the figures, lists and drawings, and compare them with answers worked out by
  hand. They measure that the centered flight is in sight on its trail, in windows from 360 to 3,440
  pixels wide. That the timeline's threads are hidden by the bars was checked in pictures.

## The code

| In site/src | |
|-|-|
| rules/ | The rules and their claims, with no vars or views. Begin with links.stet and forecast.stet. |
| rules/proofs/ | The lemmas behind the longer proofs. The claims can be read without them. |
| desk.stet | The page's state, with saving and Undo. |
| explore/ | The screen on which a delay is followed. |
| editor/ | The screen on which the day is entered. |

It uses Stet's look, data tables, dialogs, tabs, toasts, tooltips, comboboxes, shortcuts, icons, file
button and undo. It leaves three parts that might have fitted. extra/tree_view can't draw the trail,
since tied causes split and join again. extra/zoomable would shrink the trail and the timeline to fit,
where scrolling keeps their words readable, and the map has no more detail to zoom in on. extra/panes
fill a fixed frame, while these panels grow with their contents and stack on a phone.
