# Notes

## Open questions about the spec
- **Can trains pass a blockage on the other track?** Here they can't: a blockage closes both tracks.
- **Is the power always cut at a blockage?** The spec doesn't say, so every stretch gets two
  answers, one with the power on and one with every section that feeds it switched off.
- **Which trains are "available" to a piece of line that's cut off?** No train can pass the
  blockage, so a piece gets only those that are sure to be on it when the timetable is kept, and the
  spares that wait at its stations. This is stricter than sharing out the line's fleet.
- **Do lines branch, loop or share track?** Here each line has its own two tracks between two
  terminals. Lines meet at stations, and may share power sections. A file that suggests otherwise is
  refused, since a plan for it could send one line's trains into another's blockage.
- **Are buses limited?** The spec only limits trains, so a page says how many buses to order.
- **May others write to the folder during a run?** Here they shouldn't. It's checked for their files
  before the pages are written and again after, but one that's added while the finished pages are
  being synced and swapped in goes with the old playbook. That's the one known hole in rule 7. To
  close it, the program would keep the old folder beside the new one and remove only its own files.
  It would then need the right to edit the folder's parent, and not just the folder.
- **Should a page that was edited by hand be kept?** Here it's replaced without a warning, like any
  other page. The alternative is to record each page's checksum, and refuse a folder where one
  differs.
- **Is a longer service always better than a more frequent one?** Here trains always run to the
  outermost usable crossover. If that takes 30 minutes to turn a train, the whole piece has one
  every 30 minutes, and no buses. The alternative is a longest acceptable interval, past which
  trains turn earlier and buses do the rest.

## Rules that must always hold
1. No train is sent onto track that's blocked or has no power, even to turn around.
2. Trains only reverse at a crossover that allows it, and no more often than it can turn them.
3. A plan never needs more trains than are available, and has enough for the frequency it promises.
4. Every station is listed as served by train, served by bus or closed, and its message says the
   same.
5. Every blockage is in the index, and the page that it leads to is the answer to that blockage.
6. Nobody is stranded needlessly: track that can have trains has them, and buses bridge the rest.
7. Writing a playbook never leaves half of one, and never removes anybody else's files.

## Other rules that a user would notice
- A plan answers one blockage, on one line's track. At an interchange, other lines keep running
  unless they lose power.
- A blocked station closes that line's tunnels on both sides of it, and with the power off, both
  their sections.
- A station at the edge of a dead section still has power from the other side, so trains can turn
  in it.
- Lines don't lend each other trains, and trains or spares beyond a piece's end crossovers aren't
  used.
- Of crossovers that are as good as each other, the plan takes the one that's listed first.
- A line that couldn't run its normal service, for want of trains or of turning at a terminal, is
  refused.
- Two line, station or section names are refused if they differ only in case, in invisible
  characters, or in how a space, a dash, an apostrophe or an accent was typed. Letters of different
  alphabets, such as a Latin and a Cyrillic C, still make different names.
- A name is exactly what's written between its double or single quotes, with no escapes. A `#` or a
  quote mark in an unquoted word is refused, and so is anything that touches a closing quote.
- Only the first mistake in a network file is reported.
- A time is from one second to a day, and a count is at most a million.
- Messages round intervals up to whole minutes.
- A messages file is for spreadsheets. It's UTF-8 with a byte-order mark, and a cell that would run
  as a formula gets an apostrophe in front.
- Plans are renumbered when the network changes. Each page shows an edition, taken from the network
  file's bytes and from the plans, so that old printouts can be told from new ones.
- The folder's parent has to exist, and the folder can't be a link or be named as `.`.
- A file is a playbook's own if its hidden `.subway-playbook` lists it, even if it has been edited
  since. A playbook from before there was such a list only owns the files that its index leads to.
