# Notes

## Rules that must always hold
1. No train is sent onto track that's blocked or has no power, even to turn around. No page leads to
   a plan that sends trains into a blocked platform.
2. Trains only reverse at a crossover that allows it, and no more often than it can turn them.
3. A plan never needs more trains than are available, and has enough for the frequency it promises,
   waits included.
4. Every station is listed as served by train, served by bus or closed, and its message says the
   same.
5. Every blockage is in the index, and the page that it leads to is the answer to that blockage.
6. Nobody is stranded needlessly: track that can have trains has them, and buses bridge the rest.
7. Writing a playbook never leaves half of one, and never removes anybody else's files. Nobody else
   may write to the folder during a run, and the program has no access to the folder's parent.
8. Trains going opposite ways are never on a single track together, or closer than the margin.
9. Nobody is sent to a closed platform, even by a display.
10. A display text is whole sentences of its message, in order, and is never longer than the
    display.

## Other rules that a user would notice

### The network file
- A name is exactly what's written between its double or single quotes, with no escapes. A `#` or a
  quote mark in an unquoted word is refused, and so is anything that touches a closing quote.
- Two names also match if they only differ in invisible characters, in forms such as full-width
  letters, or in which break parts two digits, as `1.11` and `1-11` do. Punctuation is what Unicode
  calls so, and what's typed for an apostrophe or a dash. Signs such as `+` and `$` aren't ignored,
  and nor is the stroke of `ø`.
- A time, including a margin, is from one second to a day, and a count is at most a million.
- A `single-track` limit below the normal interval is accepted, and no plan of that line then uses
  one track.
- It's the tunnel that skips stations that needs `separate yes`, and not the other line's.
- Only the first mistake is reported. An express on another line's track is looked for once all the
  lines are read, and then a display that's too small for some plan.

### Plans
- A plan answers one blockage, on one line's track. At an interchange, other lines keep running
  unless they lose power.
- A blocked station closes that line's tunnels on both sides of it, and with the power off, both
  their sections.
- A station at the edge of a dead section still has power from the other side, so trains can turn
  in it.
- A crossover in an end tunnel of a single track is taken to be clear, since a train that's only
  caught there can be moved off it.
- Lines don't lend each other trains, and no plan counts on any that a line's `trains` has beyond
  its normal service and its stations' spares.
- Half an interval isn't rounded, so with an odd number of seconds it ends in half a second.
- Buses aren't limited, so a page says how many to order.

### Pages and messages
- A stretch with a terminal's platform has no row of its own, and isn't counted as a blockage. The
  page for both tracks lists it as that stretch, with the power on.
- Every station in the network hears of a line that's on one track.
- Messages round intervals up to whole minutes.
- A file of messages is for spreadsheets. It's UTF-8 with a byte-order mark, and a cell that would
  run as a formula gets an apostrophe in front, as does such a part after a comma or a semicolon.
- An edition is taken from the network file's bytes and from the plans.

### The folder
- The folder's parent has to exist, and the folder can't be a link or be named as `.`.
- A file is a playbook's own if its hidden `.subway-playbook` lists it, so a page that was edited
  by hand is replaced without a warning. A playbook from before there was such a list only owns the
  files that its index leads to.
