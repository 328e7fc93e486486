# Reviews

## 2027-01-07, second review, of 7b8b829
Two more bugs. In each, a support party leaves food in a depot, runs out, and is flown out, with no
blizzard or crevasse on its way. To see one, type its lines into `tmp/main --season N`. The code
hasn't changed since the first review, below, so its findings stand too.

### 1. A support party's estimate says that it gets home, but it takes less than it said, and starves
Season 3:

    march 96
    bury 28 food 7 fuel 4 flags
    march 136
    bury 100 food 25 fuel 4 flags
    split 4
    march 176
    split 4
    estimate brandt
    quit

**Right answer.** The estimate and the party should agree. The weather stays fair, Aldous takes just
what was allowed for, and Brandt learns nothing new before he draws at mile 136. So either he takes
the 44 food and 11 fuel and gets home, or the estimate says FLOWN OUT while the player can still help.

**What it did.** The estimate:

    Allowing 28 food, 7 fuel at mile 96 for Aldous's party.
    Day 21  mile 136  2 days in hand; take 44 food, 11 fuel
    Outlook: home on day 31, with 2 days in hand at the tightest (mile 136).

The diary:

    21  Brandt    136  Took 20 food, 5 fuel, and left 80 food, 20 fuel, 4 flags.
    25  Brandt     96  Found the depot, 320 yards off its recorded position. It holds 4 flags.
    34  Brandt     11  The airplane has found us. Flown out, leaving nothing on the sleds.

Nothing warns the player. The same steps as a `plan` also say "home on day 31" for Brandt, and the
leader's own estimate allows him the 44 food. It happens too when the parties walk together. In season
31, type `march 96`, `bury 28 food 7 fuel 4 flags`, `march 120`, `bury 160 food 40 fuel 3 flags`,
`march 144`, `split 4`, `split 4`. Both parties' estimates say that they take 36 food at mile 120 and are
home on day 24. Each takes 12, and Brandt is flown out from mile 11.

### 2. A support party on half rations draws too little for the full rations that it will go back to
Season 9:

    march 152
    bury 100 food 25 fuel 4 flags
    march 184
    split 4
    tell aldous rations half
    estimate aldous
    quit

**Right answer.** Aldous takes enough at mile 152 to get home. The help says that a party "takes what
it thinks it needs from each depot on its way home, with 2 days to spare". His own estimate knows that
he'll go back to full rations, the depot has plenty, and his sleds have room. Without the `tell`, he
takes 48 food and is home on day 32.

**What it did.** He takes 14 food, and leaves 86. He goes back to full rations on day 25, eats the last
of the food on day 30, and is flown out from mile 4. `estimate aldous` does warn of it: "take 14 food,
12 fuel", and then "SHORT at mile 14, and FLOWN OUT from mile 4 on day 35".

### Small things, for the owner to decide
- **"At the tightest" isn't always the least in hand.** The place is chosen with the usual blizzards
  counted in, but the figure is printed without them. No page gives that rule. Season 121: `march 72`,
  `bury 24 food 6 fuel 3 flags`, `split 4`, `march 152` twice, the same `bury` and `split`, `march 230`,
  `bury 40 food 10 fuel 3 flags`, `march pole`, `estimate`. The row for mile 230 has 6 days in hand, and
  the outlook says "7 days in hand at the tightest". That was 1 of 3,000 such games.
- **A party that's joined at the hut writes on after "closed this diary".** Season 1: `march 24`,
  `bury 40 food`, `split 4`, `wait 5`, `take 5 food`, `march hut`, `join aldous`, `home`.

### What else was tried, with nothing found
- 12,000 random games with errands, half rations, joins and second trips from the hut: no crash or
  hang. The stored and lost goods, added up from the diaries alone, matched the closing accounts, apart
  from which fuel had leaked. Every withdrawal that a party heard of had happened, and was heard once.
- Giving to, asking, ordering and joining a party that has come home.
- Play at a terminal and through a pipe that stays open, Ctrl-D in the middle of a line, a byte order
  mark, and control characters in `write`.

## 2027-01-07, of e2966ac
Two bugs, both wrong answers from the leader's return estimate. To see one, type its lines into
`tmp/main --season N`.

### 1. The estimate has a party eat from a depot that was laid after it left, and hides a shortage
Season 1:

    bury 26 fuel
    march 72
    bury 60 food 14 fuel 4 flags
    march 108
    wait 11
    split 8 with 24 food 6 fuel
    wait 2
    estimate
    bury 20 food 6 fuel
    estimate

**Right answer.** The second estimate should allow as much for Aldous as the first, and still say
SHORT. The leader saw Aldous go north on day 23 and lays the depot at mile 108 on day 25, so it
can't change what he needs at mile 72. The leader only takes the same goods back out of it.

**What it did.**

    first:   Allowing 56 food, 14 fuel at mile 72 for Aldous's party.
             Outlook: SHORT at mile 24, and home on day 34.
    second:  Allowing 40 food, 10 fuel at mile 72 for Aldous's party.
             Outlook: home on day 34, with 2 days in hand at the tightest (mile 12).

The second counts on 16 food and 4 fuel that don't exist, and so does "Turning back now". `take all`
brings the SHORT back. Played on, the note at mile 72 says that Aldous took 56 food and all the fuel,
and the leader has three nights without any.

### 2. A leader who can walk home is told FLOWN OUT, because of a search that nobody asked for
Season 3:

    march 12
    bury 36 food 6 fuel
    march 220
    home
    home
    estimate
    plan march hut
    home

**Right answer.** Home on day 39. The party is at mile 12 on day 38, with strength 5 and empty sleds,
which is one day's march from the hut. `plan march hut` says so from the same records, and the last
`home` does it. Commit efb1624 treated the same false verdict as a bug, where heavy sleds caused it.

**What it did.** The status says "Turning back now: SHORT at mile 12, and FLOWN OUT from mile 12 on
day 42", as it has since mile 29. The estimate spends the party's last strength on a search that it
expects to fail: "search 1 day; go on without the depot, which will have drifted out of sight". A
player who believes it and quits, or searches as it says, turns a RETREAT into a FAILURE.

A needless search also gives a false SHORT. Of 20,000 random games, 46 had an estimate of FLOWN OUT
where `plan march hut` got home, and 87 had one of SHORT where that plan never went short.

### For the owner to decide
These follow the help or NOTES.md, but can cost a player the game.
- **A support party searches until it's stranded, one day from the hut.** Season 60: `march 12`,
  `bury 40 food 10 fuel`, `march 152`, `wait 8`, `split 4`, `quit`. Aldous is at mile 12 on the evening
  of day 39 with strength 4. He sweeps for the depot instead of marching, and is flown out. In season
  8, with `march 108`, `wait 9` and `split 4 with 28 food 7 fuel` after the same depot, it goes the
  same way. The help says only that a party "searches up to 4 days".
- **A party with full sleds of food leaves a depot's fuel behind, and freezes.** Season 1912:
  `march 72`, `bury 60 food 15 fuel 2 flags`, `split 4 with 200 food`. Aldous is flown out from mile 20
  with 164 food. Only `estimate aldous`, or a rehearsal, warns of it.
- **A plain split can leave the leader no rations at all.** Season 1912: `march 230` twice, `wait 8`,
  `split 8`. The status shows it, and `get` or `join` undoes it.
- **The open question in NOTES.md** is met at once: on day 0, the README's own
  `split 4 with 40 food 10 fuel 1 flag` is refused, since the leader would keep 550 rations.

### What else was tried, with nothing found
- 20,000 random games with splits, orders, joins, searches and plans: no crash, and the totals always
  matched. A rehearsed split, `bury` or `take` gave the same refusal, share and estimates as doing it.
- 59,000 rehearsed steps that then met no blizzard, crevasse or other party: every row came true.
- The order of a split's mistakes, 64-bit amounts, days and seasons, capitals, stray `,` and `;`, CR LF,
  a last line with no newline, a 50 MB line, a folder as input, and the game piped into itself.
- 6,000 `take` and `bury` commands in a camp of three parties take 5 seconds.
