# Notes

## Open questions about the spec
- **Should a display always say that a line has no trains at its station?** With long names, or
  several lines out at an interchange, even "take the bus from here" may not fit. It's then dropped,
  as the ticket says, and the display may still open with "Trains are running". That names no
  platform, so it isn't taken to break rule 9. Keeping it would refuse more networks.

## Rules that must always hold
1. No train is sent onto track that's blocked or has no power, even to turn around. No page leads to
   a plan that sends trains into a blocked platform.
2. Trains only reverse at a crossover that allows it, and no more often than it can turn them.
3. A plan never needs more trains than are available, and has enough for the frequency it promises,
   waits included.
4. Every station is listed as served by train, served by bus or closed, and its message says the
   same.
5. Every blockage is in the index, and the page that it leads to is the answer to that blockage.
6. Nobody is stranded needlessly: track that can have trains has them, and buses bridge the rest.
7. Writing a playbook never leaves half of one, and never removes anybody else's files. Nobody else
   may write to the folder during a run, and the program has no access to the folder's parent.
8. Trains going opposite ways are never on a single track together, or closer than the margin.
9. Nobody is sent to a closed platform, even by a display.
10. A display text is never longer than the display.
11. A display text is whole sentences of its message, in order.

## Other rules that a user would notice
- Each line has its own two tracks between two terminals. A file that suggests otherwise is refused,
  as far as README.md says.
- A blockage closes both tracks, unless its line has `single-track` and `margin`. There, each place
  may also be blocked on either track alone, with the power on. With the power off, the answer for
  both tracks applies.
- Trains pass a blockage of one track on the other, along the shortest stretch that has a usable
  crossover at each end. With no such stretch, no train, or an interval over the line's limit, the
  blockage gets the plan for both tracks with the power on. So a blocked terminal always does.
- A stretch with a terminal's platform has no row of its own, and isn't counted as a blockage. The
  page for both tracks lists it as that stretch, with the power on.
- A crossover in an end tunnel of a single track is taken to be clear, since a train that's only
  caught there can be moved off it.
- A service on one track counts on the trains of normal service and the spares, and not on any more
  that the line's `trains` includes. It loses the spares inside the stretch, and the trains that may
  be caught on the closed track.
- Half an interval isn't rounded, so with an odd number of seconds it ends in half a second.
- A `single-track` limit below the normal interval is accepted, and no plan of that line then uses
  one track. A margin is a time like any other, so it can't be 0.
- A line that's on one track is never said to be running normally, and every station in the network
  hears of it.
- Other services have no longest interval. Trains run to the outermost usable crossover, however
  slow it is.
- Buses aren't limited, so a page says how many to order.
- A plan answers one blockage, on one line's track. At an interchange, other lines keep running
  unless they lose power.
- A blocked station closes that line's tunnels on both sides of it, and with the power off, both
  their sections.
- A station at the edge of a dead section still has power from the other side, so trains can turn
  in it.
- Lines don't lend each other trains, and trains or spares beyond a piece's end crossovers aren't
  used.
- Of crossovers that are as good as each other, the plan takes the one that's listed first.
- A line that couldn't run its normal service, for want of trains or of turning at a terminal, is
  refused.
- Two names are also refused if they only differ in invisible characters, or in forms such as
  full-width letters. One break between two digits is like another, so `1.11` matches `1-11`.
- In a name, punctuation is what Unicode calls so, and what's typed for an apostrophe or a dash.
  Signs such as `+` and `$` aren't ignored, and nor is the stroke of `ø` or `ł`.
- A name is exactly what's written between its double or single quotes, with no escapes. A `#` or a
  quote mark in an unquoted word is refused, and so is anything that touches a closing quote.
- Only the first mistake in a network file is reported. An express on another line's track is looked
  for once all the lines are read, and then a display that's too small for some plan.
- It's the tunnel that skips stations that needs `separate yes`, and not the other line's.
- A time is from one second to a day, and a count is at most a million.
- Messages round intervals up to whole minutes.
- A messages file is for spreadsheets. It's UTF-8 with a byte-order mark, and a cell that would run
  as a formula gets an apostrophe in front. So does such a part of a cell after a comma or a
  semicolon, as in the name `Pier 1,+2`.
- A display text is measured in code points, as its cell reads, so those apostrophes count.
- Plans are renumbered when the network changes. Each page shows an edition, taken from the network
  file's bytes and from the plans, so that old printouts can be told from new ones.
- The folder's parent has to exist, and the folder can't be a link or be named as `.`.
- A file is a playbook's own if its hidden `.subway-playbook` lists it, so a page that was edited
  by hand is replaced without a warning. A playbook from before there was such a list only owns the
  files that its index leads to.
