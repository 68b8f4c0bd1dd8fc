# Reviews

## 2027-01-09, at 218234b

Two bugs. Each gives a plan that sends trains where they mustn't go, with no warning.

### Bug 1: the index leads a blocked terminal to a plan that runs trains into it

    network Tiny
    buses every 5 turn 3
    line Red every 4 trains 7 single-track 16 margin 1
    station A
    crossover turn 4
    tunnel run 3 bus 6 power P1
    station B
    crossover turn 4
    tunnel run 2 bus 5 power P2
    station C
    tunnel run 2 bus 5 power P2
    station D
    crossover turn 4
    tunnel run 3 bus 6 power P3
    station E
    crossover turn 4

**Input.** The track to A is blocked from A's platform to B's, both included, with the power on.
`line-1.html` says "If a platform is blocked too, take the stretch to the next station beyond it, if
there is one." There's none beyond A, so the controller takes "between A and C", under "Only the
track to A". No row is for a terminal together with more than its own tunnel.

**Right answer.** The plan for both tracks, Plan 2, with buses from A to D. NOTES.md says that a
blocked terminal always gets that plan, and README.md that a crossover in a blocked station can't
be used. See also rules 1, 5 and 9.

**What it did.** The link is to Plan 8. Trains run from A to E, and both reverse and change tracks
at "A: crossover in the station", which is blocked. The page says "No buses are needed." A's message
is "Trains are running from this station. Red line trains run about every 16 minutes, on one track
between A and D.", with nothing about its closed platform. The page's own check passes, since it
lists "between A and C, only the track to A".

A smaller blockage has two answers. If only A's platform and the tunnel to B are blocked, "at A"
leads to Plan 1, with no trains at A. But the sentence above keeps the controller on "between A and
B", whose Plan 7 reverses trains in A.

### Bug 2: some second spellings are accepted, and split a power section in two

    network Istanbul
    buses every 5 turn 3
    line M4 every 5 trains 4
    station A
    crossover turn 3
    tunnel run 3 bus 6 power Kadıköy
    station B
    crossover turn 3
    line M5 every 5 trains 4
    station C
    crossover turn 3
    tunnel run 3 bus 6 power KADIKÖY
    station D
    crossover turn 3

**Right answer.** Exit 1, as for `Kadiköy` and `KADIKÖY`. NOTES.md says that two names are refused
if they differ only in case, and `KADIKÖY` is `Kadıköy` in capitals.

**What it did.** Exit 0, with two sections. For "between A and B, off in Kadıköy", Plan 1 says
"Normal service: M5", and C and D are told that M5 is running normally, on track with no power. With
one spelling, the plan has no M5 trains. Only the index's table of sections shows the split.

Also accepted were `İzmir` with `izmir`, and two pairs that differ in how a dash or an apostrophe
was typed: `"Reuilly-Diderot"` with `"Reuilly – Diderot"`, and `"Hawaiʻi"` with `"Hawai'i"`.

### For the owner to decide

These follow the ticket or NOTES.md, but could hurt a user.

- **A display at an interchange can keep only the good news.** Take four lines through Central, and
  block the last one listed. At 160, Central's display is "Trains are running from this station. The
  Red line is running normally. The Blue line is running normally. The Green line is running
  normally." All three sentences about the Yellow line, which has no trains there, are dropped.
  Should a disrupted line come first in a message?
- **A display of 160 never says which platform to use,** which is NOTES.md's open question. On
  Riverton with `single-track 30 margin 1` on each line, 72 messages name a platform, and none of
  their displays does. Those passengers read that trains are running, and one platform is closed.
- **Look-alike letters split a section.** `C1` with a Latin C and with a Cyrillic one gives the same
  wrong plan as bug 2. Should such a pair be refused?
- **The apostrophe that stops a formula reaches passengers.** A line named `Pier 1,+2` is shown on
  displays as `Pier 1,'+2`. Such names are rare.

### What else was tried, and held

- 500 random networks, against a model written for this review. All 40,314 blockages were followed
  from the index, comparing services, intervals, trains, single tracks, statuses and display texts.
- `display` at and past both limits, repeated and malformed. Names with full stops, commas, signs,
  markup, emoji, combining accents and stray spaces. Ties between crossovers.
- Network files that were empty, doubled, cut short, piped, linked, in other encodings and with other
  line endings. One that's cut just after a crossover can read as a shorter line.
- Folders that were links, were nested, held other files or had a cut list of files. A second run
  during the first, a kill, and a file added during a run. Nothing was lost. Five tries at adding a
  file after the last check, the gap that README.md names, all came after the swap.
- 30 lines of 30 stations took 7 seconds, and one line of 150 took 2.

A folder that belonged to a group that the user isn't in was refused with "access is denied", and
left whole. Replacing a folder dropped its setgid and sticky bits.

## 2027-01-09, a second look, at 62e2967

No new bug. The code hasn't changed since the review above, so its two bugs are still open.

Bug 2 has more cases, each accepted as two sections: `Piața` with `Piaţa` (a comma below, or a
cedilla), `Οδός` with `ΟΔΟΣ` (Greek capitals drop the accent), `"Anne's"` with `"Anne′s"` (a prime),
and `کرج` with `كرج` (the Persian and the Arabic kaf).

### For the owner to decide

An owner could have wanted each of these, but they could hurt a user. The worst come first.

- **An express that shares a local line's track isn't noticed.** Local is A, B, C and Express is
  A, C, all with `power P1`. The file is accepted, and with Local blocked between A and B, the page
  says "Normal service: Express". Lines may not share track, but that's only refused where both
  have the same two stations in a row. Should this need `separate yes` too?
- **A page can't tell two crossovers at one station apart.** Give B `crossover turn 6 from before`
  and `crossover turn 6 berths 2`. A service every 4:00 reverses at "B: crossover in the station,
  6:00 to turn", and a single track begins at "B: crossover in the station". Those words fit both
  crossovers, and only the second can do either job. Should crossovers have names?
- **A file of messages has no edition.** Add a crossover at Riverton's Cargo Village, and plan 9
  changes from no trains beyond Fairground to none beyond Cargo Village. Nothing in a saved copy of
  `messages-9.csv` says which playbook it's from, and it's what goes on the displays.
- **An unusual space or line ending can hide part of a row.** In `station C bus-stop no`, make the
  last two spaces no-break or full-width ones. The station is then called "C bus-stop no", buses
  call there, and its passengers are told to take them. And a comment that ends in a lone carriage
  return swallows the next row, such as a crossover. Both exit 0. Should they be refused?
- **Two different stations with one name become an interchange.** With a Western on Red and another
  on Blue, the closed one's message opens "Trains are running from this station." The index has a
  table of shared sections, but none of interchanges, where a planner would see this.
- **Spares just past the last crossover are never used.** Take a line every 10 minutes, with
  crossovers of `turn 2` at A and B, `run 3` between them, and `spares 2` at C. Blocked between C
  and D, it gets "No trains can run" and 9 buses, though the spares have open track to B.
- **No page says that its trains are counted for evenly spaced, normal service.** Only README.md
  does. A piece may need every train that's counted, and has no other plan if one is late.

### What else was tried, and held

- 300 random networks, with 28,788 blockages, each against its mirror image with the lines in
  reverse order. Services, intervals, trains, buses, single tracks and statuses were the same. No
  station was worse served with one more spare, or better served with the power off. No two pages
  gave the same answer, and each page's messages were those in its file.
- Riverton's playbook from three earlier versions, one of them with no list of files. Each was
  replaced, and refused while it held a hand-written plan. The last two versions' files are the
  same as today's, but for the edition.
- Thirty ways to name the folder, including newlines, bytes that aren't UTF-8 and 255 characters.
  Each was refused, or kept a hand-written plan safe. A link with a slash after it, the working
  folder, a pipe and the network's own file were refused as the folder.
- A limit on file size, and SIGINT, SIGTERM and SIGHUP while writing. The old playbook stayed. A
  signal leaves a hidden `.partial-tree-of-NAME`, here of 400 MB, until the next run.
- Times at their limits and in odd forms, and station names that look like numbers or formulas.
- 28 lines of 66 stations, with single tracks and displays, took 40 seconds, 200 MB of memory and
  4.4 GB of disk.

Replacing a folder drops its extended attributes, and makes a read-only one writable. The pages
weren't seen in a browser, nor the messages in a spreadsheet.
