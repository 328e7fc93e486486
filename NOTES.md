# Notes

## Rules that must always hold
1. Every ration is carried, stored, eaten or lost, and the totals match exactly.
2. A party learns what another took only by meeting someone who knows, or from a note at a depot.
3. An estimate or a rehearsal uses only what its party knows, and a support party decides only by
   what it knows and sees.
4. No sled can carry enough to reach the Pole and come back, and none is ever overloaded.
5. A flag never makes a depot harder to find, and a long enough search always finds it.
6. Every expedition ends with everyone home or rescued. Only then are the diaries merged, with
   every entry once, in order of days.
7. A command that's refused changes nothing. Writing or rehearsing a plan changes nothing in the
   expedition.
8. No support party starts a day on the ice on half rations, at strength 5 or less, with a full
   day's food.
9. A depot that a party believes empty, or has never heard of, halts its march only if it's in sight.
10. A game played by `next` has the same diaries and accounts as those steps typed by hand.
11. If the leader's records are true, the rehearsal's assumptions hold and no other party touches a
    depot, the leader's own rows come true.
12. A party formed with chosen goods starts with exactly those, and the leader keeps exactly the rest.
13. A support party never counts on goods that it expects another party to take first.
14. No estimate has a party draw on goods that were buried after it was due there.
15. The leader's estimate never ends worse than it would with no search.

## Other rules
The game's `help` gives the loads, paces, drift and sight, and how plans work.

### Strength and weather
- Strength runs from 12 to 0. A day costs 1 on at least half the food, 3 on less, and 2 more without
  enough fuel. A fully fed day without marching or searching restores 1.
- At 4 strength or less a party goes at two thirds of its pace, and at 0 it can't move. After four
  nights like that it's flown out, and what's on its sleds is lost.
- The day's meal comes off the sleds, before anything is taken from that evening's depot.
- Nobody uses rations at the hut, and each night there restores 1 strength, even to a party that
  has come home. The hut doesn't drift or leak, and counts as a depot, with notes.
- A blizzard stops marching and searching in one region for a day, and cuts sight to a quarter. One
  march in twenty on the Glacier loses a twelfth of the food to a crevasse. Both go by the mile where
  the day's march begins.

### Depots
- Each twenty miles of ice drifts at its own steady speed, from half to one and a half times the
  usual. Drift is sideways, so a depot keeps its mile. Sight goes by the party's own record of it.
- Any party's march ends early for the day at a depot believed to hold rations, at an unknown or
  refilled depot that's in sight, or on meeting a party from another camp. A depot is refilled if food
  or fuel, and not just flags, has been buried in it since the count in the party's records, even if
  it has been emptied again.
- Burying adds to the depot that has been found at the camp. If there's none, it lays a new one,
  even beside one that's out of sight. `take all` leaves the flags standing.
- A note holds all that its writers knew, so news can arrive at second hand. So can a depot's
  newer position.

### Splits and joins
- Unless its goods are chosen, a new party gets what the leader's records say it needs, with nothing
  allowed for other parties, and whatever the leader's party can't haul. Flags weigh nothing, and stay
  with the leader unless given.
- Chosen goods may be too little to get home on. Mistakes in such a split are answered in this order:
  its form, its amounts, the party's size, goods that the sleds don't hold, more than the new party
  can haul, and more left over than the leader's can.
- A join gives everyone the average strength by heads, rounded down, and the leader's diet.
  If they can then move, the count of nights toward a rescue starts afresh.

### Support parties
- Those in one camp do their morning's work one after another, in the order of their names, and each
  sees what the earlier ones did.
- A support party does as much of a `bury` or `take` as it can. Without a day's rations, it drops an
  order to wait or go south, and all the rest, and goes home. At the hut it can be given new orders.
- On its way north it reckons afresh what it needs, at full rations, from its records less what its
  own estimate allows for other parties. It draws that much, and searches for a missing depot if it's
  still short, unless that day's march, in fair weather, would end at the hut. A march that an order
  or a nearer depot would halt doesn't end there, even if that depot is expected to be empty. Its days
  in hand, and an order to `take`, go by its present diet.
- Away from the hut it gives up half rations, and writes that down, as soon as its strength is 5 or
  less and its sleds hold 1 food a head. It checks before each thing that it does in the morning, so
  it undoes an order for half at once. It never goes on half by itself.

### Estimates
- An estimate assumes the usual drift and no leaks, and that support parties act as above. It expects
  other support parties to reach each depot first. It doesn't count on anything that another party was
  only ordered to bury, or on a refill that it hasn't heard of.
- On any day before a depot's latest count, a party is expected to get from it only what it has
  buried there itself. From the day of the count on, it can draw on the whole stock.
- The leader's estimate keeps to the leader's diet, which only the player changes. It takes nothing
  from depots on the way south. On the way north it fills the sleds, unless taking only what's needed
  ends better. It searches as a support party would, unless making no search at all ends better, laden
  or light. Getting home counts first, and then not going short.

### Plans
- A plan is in no diary or note. One with no steps, even `plan ;`, drops the old one.
- A rehearsal ends at a step that would be refused, or during which the leader's journey would end,
  even on that step's last day. That row has no SHORT, and no estimate follows it.
- A rehearsal sights a depot only from a camp at its mile, as a real march does. It expects others
  to take what the estimate would allow for at that point. It doesn't count on what they bury, on
  what they bring back to the hut, or on their fixing a depot's position.
- At a depot that it finds, a rehearsal expects a note from each party that was due there before that
  day. From then on, what that party had taken so far is in the records, and isn't "allowed" for.
  It expects no note from a party that has yet to take back goods of its own.

### The ending
- `march hut` leaves the game running. `quit`, or the end of the input, has the leader flown out unless
  at the hut. Once the leader is off the ice, the other parties finish on their own.
- The verdict counts everyone who's at the Pole on the evening when the leader first gets there,
  even a party that was waiting, or is flown out that night. Later arrivals don't count, and without
  the leader there's no visit.
- Depots that are never emptied count as stored in the closing accounts.
