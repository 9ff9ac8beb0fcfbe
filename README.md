# Why This Flight Is Late

This page helps an airline controller find out why a flight is late, and what to do about it. She
enters a day's flights, with the aircraft, crews and connecting passengers that they share. The page
follows each delay back to where it began and on to the flights that it will reach, and shows what a
change of plan would save.

It's a web page with no server, written in Stet. Stet's pages are experimental, and this one has
only been tried in Chromium.

## Six words

- To **center** a flight is to choose it as the one that the page explains.
- A flight's **trail** is the chain of flights whose delays lead to its own, the flight itself, and
  the flights that it goes on to delay.
- A **move** is a change that you try without altering the day. It swaps two aircraft or two crews,
  holds a flight for passengers who would miss it, or releases a flight from such a hold.
- A move's **price** is what it gains and costs: minutes of delay, missed connections, and flights
  that are *out of hours*, which means that they land after their crew's day ends.
- A move is **struck out** while it's no longer possible. It stays in your list, but has no effect.
- A **jump** is a flight that leaves from an airport where its aircraft or its crew isn't.

## Try it

Run this in the project's folder, and open http://127.0.0.1:8080. It needs Stet, and Node 22.15 or
later.

    stet run --watch

1. The page opens on a made-up sample day, with flight 405 from New York to Boston centered. It's
   "65 minutes late because of Fog in San Francisco, 4 flights back, in a city it never visits."
2. Follow it back. Under "What 405 is waiting for", the cause is its aircraft, so choose "404 from
   Chicago". Go on in the same way to "303 from Minneapolis", "302 from Denver" and "101 from San
   Francisco". That flight is waiting for the fog itself.
3. Choose 405 on the trail, near the top of the page, to center it again.
4. Under "To get 405 away sooner", the first suggestion is "Swap N75LK onto flight 405". Its price is
   "Saves 175 min, misses 1 connection (4 passengers), brings 1 flight within hours".
5. Press its "Try" button. Flight 405 now leaves on time at 18:00, and the day's minutes of delay
   fall from 1,290 to 1,115. The move is listed with its price under "You're trying", where you could
   take it back.
6. Press "Keep these moves". The swap is now part of the day, and Undo would make it a move again.

You can also center a flight from the timeline or the search box. `[` and `]` walk the trail, and `?`
lists the keys. Slide the end of a disruption to watch the day change, or choose "Edit the day" to
enter your own flights, aircraft, crews, connections and disruptions.

## What's proved, in short

The calculations are proved, for every day and every list of moves. Each flight leaves when the rules
below say, and every cause of its delay is found. A swap is accepted just when it's possible. The
figures that compare two forecasts of a day are right, and keeping your moves changes no flight's
time.

The rest is only tested. That includes which moves are suggested, that a price compares the right two
forecasts, editing, saving, Undo, and all that the page says and draws. [The proofs and
tests](#the-proofs-and-tests) gives the exact boundary.

## The rules

### Departures

- A flight leaves at the latest of its scheduled time and the times its *required links* are ready,
  and waits no longer than they require. Its aircraft and its crew are ready when their last flight
  has landed and the time that they need has passed. So are connecting passengers, who are only
  required if the flight is held for them. A disruption is a link that's ready when it ends.
- A connection is missed if its passengers are ready after their flight leaves. They aren't followed
  any further.
- All airports share one clock. Flights are scheduled within one day, and may be late into the next.
  A disruption's start and end, and a crew's, can be as late as 23:59+1. A plain 00:30 means this
  morning.

### Disruptions

- A disruption holds either the flights that it names, or one aircraft from a start until a later end.
- That aircraft doesn't take off from the start minute up to the end, whatever it's swapped onto. A
  flight that would leave in that span waits for the end, with no turnaround added, and one that has
  left goes on. The disruption is a required link of each of the aircraft's flights that leaves at or
  after its start.
- What the day saves without a disruption is found with the moves checked again. It can be a loss, if
  a swap depends on the disruption.

### Crews

- A crew may have a base, a start and an end, and an end has to be after the start. It's at its base
  from its start, or else from 00:00. A *reserve* has a base and no flights.
- With no base, a crew begins where its first flight leaves, in the day as it's entered and before any
  swap that's being tried. If all its flights are swapped away, it's still based there and is shown as
  a reserve, and keeping those swaps writes that base in. A crew with no base and no flights is
  nowhere, and can't be swapped.
- The start is a required link of the crew's first flight, after any swaps, with no time added.
- A flight that lands after its crew's end is out of hours, but still flies as forecast. It's marked
  with the minutes in its headline and on the timeline, and the day's totals link to it. "By crew"
  shows each crew's hours, and the reserves.

### Causes and the trail

- A late flight's *causes* are the links that are ready at the minute it leaves. Tied causes are all
  shown, and each is followed back to its own *original cause*. That's a disruption, a crew's start,
  or a *tight* link, which the timetable leaves too little time for.
- The trail shows only causes. If fog ends just as a leak starts, the leak is the only cause, and the
  fog "Delays nothing directly", though the day may save hours without it.
- On the trail, every link has a symbol that can be seen, on a line that can be told from the others.
  Links between the same two flights share one line, with their symbols side by side.
- The trail scrolls to show a flight each time that it's centered, and can then be scrolled away. If
  the centered flight isn't in the day, the most delayed one takes its place, and stays centered.
- "Original causes" has the disruptions, and then the five other causes that delay the most flights,
  with the rest folded away. The totals above it have a fixed height, and their links scroll, so that
  a slider stays under the pointer. The moves that are being tried are below it.
- The map marks where a held flight waited. It knows 32 airports in North America, and lines up others
  below it.

### "In a city it never visits"

- Take the flights on the centered flight's trail that have a disruption as a cause, tied or not. The
  words are said of that disruption only if none of those flights leaves from or lands at either of
  the centered flight's two airports. Each original cause is judged by itself, and a tight link or a
  crew's start by its own airport, which is known.
- The page isn't told where a disruption is, and doesn't guess from its name or kind, so it leaves the
  words out in some places where they'd be true. They're never false of a disruption that's at one end
  of any of those flights, but flights off the trail aren't looked at. If the sample's fog were really
  in Denver, flight 204 out of Denver would still get the words, since the fog reaches it only from
  201, San Francisco to Seattle.
- Two airports in one city, such as ORD and MDW, count as two cities.

### Swaps

- Two aircraft, or two crews, can only be swapped if both are on the ground at the flight's airport at
  the same time, while its own waits for it, in the forecast just before the swap. So one that leaves
  before the other lands can't be swapped with it. They trade all that they have left at the last such
  moment.
- When aircraft are swapped, crews stay with their flights. Each aircraft has to *suit* every flight
  that it takes, which means having the seats and the range.
- When crews are swapped, aircraft stay with their flights, and each crew needs its own time between
  flights. The swap is refused if any traded flight would be out of hours just after it, or would be a
  jump for its new crew. That includes a jump that was entered, and the refusal names the crew and the
  flight. A jump in flights that aren't traded stops nothing.

### Moves and their prices

- Releases are made first, wherever they are in the list. Then come the holds, and then swaps of both
  kinds, in the order tried.
- Moves are checked again whenever the day or a hold changes, and one that's no longer possible is
  struck out. A move that would rule out a swap that's being tried says so. "Take back" always works,
  and may leave a hold struck out.
- A price is shown before a move is tried, and after. It has the minutes saved, which is the change in
  the sum of every flight's departure delay. It also has the connections missed, and the flights that
  the move puts out of hours, takes further out of them or brings within them.
- A move takes a flight further out of hours if it's out of hours before the move, and by more after
  it. The price counts those flights and adds up their extra minutes, and nothing offsets them.
- A move's share of the saving is what it adds to the moves before it. If a swap needs a later hold or
  release, those are all counted first. If a hold needs a later release, the releases are counted
  before the holds.

### Suggestions

- Every swap or release on a flight's trail, before it or after it, is suggested if it gets the flight
  away sooner. For a flight that's out of hours, late or not, so are those that bring it within hours,
  and they come first. If a trade can be made from two flights on the trail, each is a suggestion.
- No move is suggested that puts a flight out of hours. One that takes a flight further out of them is
  still suggested, and ranks no lower for it.
- Four suggestions are shown. Any others that bring the flight within hours are folded below them.

### Keeping, and the order of work

- Keeping makes the moves that stand part of the day, so that the editor and Download have them. It
  drops those that are struck out, and empties the list. Scheduled times stay as they were entered,
  and every flight leaves when it was to. The kept day is the new starting point, so a kept move is
  never struck out. One Undo brings back the day and its moves.
- Each aircraft and crew works its flights in the order that they're due out, and those that are
  entered for the same minute lowest number first. The exception is flights that have a *kept turn*,
  which are worked in the order that they were kept in. A flight that has none goes before the first
  of them that's due out later than it is.
- Keeping gives turns for two reasons. A swap can give an aircraft or a crew a late flight after one
  that's due out later. Or it can leave one with two flights that are due out at the same minute, and
  weren't both entered for it. So renumbering a flight never changes the order that the swap gave. An
  older version of the page gave no turns for the second reason, and in a day that it kept, such
  flights count as entered for the same minute.
- A kept turn stays through edits and downloads, until it's given up in the flight's form. Changing
  when a flight is due out can reorder flights that have none, even after a kept swap.
- No flight may wait for itself, as it would if it were held for a flight that its own aircraft is to
  fly afterward. That can only come of kept turns. Such a hold isn't offered, even to undo a release,
  and is struck out if it's already being tried. An edit or a file that would do it is refused.

### Editing

- An edit is refused if it would repeat a name, leave a flight without its aircraft or crew, or leave
  a connection whose flights don't meet in order. They do if the second leaves from where the first
  lands, and is due out later than the first is due out.
- A jump only gets a warning, since a day passes through such states while it's being entered. So
  does an aircraft that's entered for a flight that it doesn't suit. So does a connection that has
  more passengers than one of its flights, or whose second flight is due out before the first is due
  in, and it's still counted.
- Names that differ only in case are different names. Any three letters make an airport.
- Moves follow a flight, an aircraft or a crew that's renamed. A disruption follows its aircraft's
  tail too, and that aircraft can't be removed. Removing a flight removes its connections.
- A form isn't saved if another tab has changed or removed its record since it was opened.

### Saving and replacing the day

- The day and your moves are kept in the browser. Download saves the day to a file, without the moves
  that are only being tried. When a file is opened, a field that isn't known is ignored.
- Blank day, Sample day and Open each ask first, and offer to download the current day, unless that's
  empty or the unedited sample. Trying a move isn't an edit. Sliding a disruption's end is, and so is
  keeping, though if the kept moves cancel out, the sample is still unedited. A sample that was saved
  before crews had hours counts as a day of your own.
- If the saved day can't be read, the page says so, and offers its text as a download. You can go on
  working, and the offer stays until you discard the text.

### Size

The page is meant for about 400 flights and 400 connections. More held connections, or many holds on
a day with kept turns, can take seconds.

## The proofs and tests

These are proved for every day and every list of moves.

- **Days.** A day is accepted when, and only when, all of these are true. It can then be forecast,
  whatever moves are tried on it.
  - It repeats no name, and has every flight, aircraft and crew that it names.
  - No flight lands where it left, and each connection's flights meet in order.
  - A disruption that holds an aircraft names no flights, and ends after it starts.
  - A crew that has a start and an end ends after it starts.
  - No flight waits for itself. With no kept turns none can.
- **Departures.** Every flight leaves as [Departures](#departures) says, with no required link left
  out and none made up. At every minute that it waits, one of its links isn't ready, and a disruption
  that hasn't started doesn't count as one. No aircraft takes off while a disruption holds it, no
  aircraft or crew before it has landed from its earlier flights, and no crew before its start.
  Passengers who are held for never miss their flight.
- **Hours.** The flights that are found to be out of hours are exactly those that land after their
  crews' ends, and the minutes are the difference.
- **Causes.** A late flight's causes, and the original causes that they lead back to down every side
  of a tie, are exactly [as defined](#causes-and-the-trail). Every late flight has an original cause,
  and no other flight has one. The list of what a flight waits for has every required link. It marks
  each cause, and calls it tied only when there's another. Its rows for connections that aren't held
  are only tested.
- **Trails.** A trail has exactly the flights that a chain of causes joins to the centered one, going
  back or going on. An original cause spreads to exactly the flights that have it as one. "In a city
  it never visits" follows [its rule](#in-a-city-it-never-visits), and "flights back" is the shortest
  way to a flight that the original cause struck. That there is such a flight on the trail is checked
  on every call.
- **Swaps.** One is accepted when, and only when, [Swaps](#swaps) allows it. The chosen flight gets
  the other aircraft or crew, and the two trade all that they have left at the last moment that
  they're together. Nothing else about a flight changes, and none is lost. An aircraft swap leaves
  each crew's flights in the same order, and a crew swap each aircraft's. A crew with no base begins
  where its first entered flight leaves, whatever is swapped. Which reason is given for a refusal is
  only tested.
- **Jumps.** If no aircraft had a jump before a swap, none has afterward, and the same goes for crews.
  If an aircraft already had one, a swap may hand it to another. Just after a crew swap, no traded
  flight is out of hours or a jump for its crew, which is checked on every call, and no other flight
  has become a jump for its crew.
- **Moves.** They're made in [the order given](#moves-and-their-prices), but for a hold that a later
  release undoes. A move is struck out when, and only when, it's impossible as its turn comes, and a
  hold that's struck out is still impossible beside all those that stand. Each connection is held as
  its last move says, unless holding it beside those would make a flight wait for itself. Which holds
  are offered is only tested.
- **Keeping.** A kept day is always accepted. Each flight has the scheduled time, the aircraft, the
  crew and the departure that it had just before keeping. Each connection has the same hold, and each
  crew begins at the same airport. However a day is renumbered once it's kept, each aircraft and crew
  takes its flights in the same order, but for two that were entered for it and for the same minute,
  and didn't both have a kept turn. Three things are only tested: that the editor's rows stay in their
  order, which other flights get a kept turn, and where one goes among kept turns after any other
  edit.
- **Figures.** The missed connections are exactly those whose passengers are ready too late. Between
  any two forecasts, the minutes saved, the connections lost and rescued, and the flights put out of
  hours, taken further out or brought within them are as defined above, with each one's extra
  minutes. Each suggestion's figures are checked, on every call, to put no flight out of hours. That
  a move's figures come from the right two forecasts is only tested.

The proofs stop at the values that the rules return. That the page passes them the right day and
flight is only tested, and so are all its words and drawings, including that it shows every tied
cause and marks every flight that's out of hours. That the page holds only an accepted day is checked
at run time, whenever one is edited, opened or read back from the browser.

These are only tested too: which swaps and suggestions are listed and in what order, each move's
share of the saving, the warning that a move rules out a swap, what a disruption costs, the warnings
about a day, which flight is centered, editing, saving, Undo, the button that keeps the moves and its
message, asking before a day is replaced, and that older files and saved days open as they did.

- A slow model, which shares no code with the rules, plays generated moves on generated days. Those
  have ties, unsorted flights, jumps, reserves, repairs that overlap, and delays past midnight. The
  departures, the hours, the swaps, the offers, the day's totals and what a disruption costs are
  compared with it. It also checks days whose moves are kept, three times over, and days with any
  kept turns. A second model watches the clock.
- To stay quick, suggestions skip the moves that can't mend all of a flight's causes, or change what
  becomes of another move. On generated days, none that's skipped would have helped, anywhere on the
  trail, whatever is being tried or is struck out.
- On generated days that are full of ties, nothing on the trail covers a symbol, no line passes behind
  another flight, and no two lines run together.
- On generated days whose disruptions are each at a known end of the flights that they hold, no
  flight is told that it never visits a city that it leaves from or lands at.
- Page tests read back the figures, lists and drawings, and compare them with answers worked out by
  hand. One follows the example above. They measure that the centered flight is in sight on its
  trail, in windows from 360 to 3,440 pixels wide. That the timeline's threads are hidden by the bars
  was checked in pictures.

## The code

    stet prove      # proves the claims
    stet test       # runs the tests (needs Chromium)
    stet release    # writes the site to site/dist

| In site/src | |
|-|-|
| rules/ | The rules and their claims, with no vars or views. Begin with links.stet and forecast.stet, and then moves.stet and scenario.stet. |
| rules/proofs/ | The lemmas behind the longer proofs. The claims can be read without them. |
| rules/fixtures/ | The days that tests use, made by hand or generated. The slow model is rules/model.tests. |
| desk.stet | The page's state, with saving and Undo. |
| explore/ | The screen on which a delay is followed. |
| editor/ | The screen on which the day is entered. |
| steps.tests | The steps that page tests share. |

It uses Stet's look, data tables, dialogs, tabs, toasts, tooltips, comboboxes, shortcuts, icons, file
button and undo. It leaves three parts that might have fitted. extra/tree_view can't draw the trail,
since tied causes split and join again. extra/zoomable would shrink the trail and the timeline to fit,
where scrolling keeps their words readable, and the map has no more detail to zoom in on. extra/panes
fill a fixed frame, while these panels grow with their contents and stack on a phone.
