# Notes

## Rules that must always hold
1. Every ration is carried, stored, eaten or lost, and the totals match exactly.
2. I learn what another party took only by meeting someone who knows, or from a note at a depot.
3. A party's return estimate uses only what that party knows.
4. No sled can carry enough to reach the Pole and come back, and none is ever overloaded.
5. A flag never makes a depot harder to find, and a long enough search always finds it.
6. Every expedition ends with everyone home or rescued. Only then are the diaries merged, with
   every entry once, in order of days.
7. A command that's refused changes nothing.
8. No support party starts a day on the ice on half rations, at strength 5 or less, with a full
   day's food.
9. A depot that I believe empty, or have never heard of, halts my march only if I can see it.
10. Writing or rehearsing a plan changes nothing in the expedition, and the rehearsal uses only what
    my party knows.
11. A game played by `next` has the same diaries and accounts as those steps typed by hand.
12. If my records are true, the rehearsal's assumptions hold and no other party touches a depot, my
    own rows come true.
13. A party formed with chosen goods starts with exactly those, and I keep exactly the rest.
14. A support party never counts on goods that it expects another party to take first.
15. No estimate has a party draw on goods that were buried after it was due there.
16. My estimate never ends worse than it would with no search.

## Other rules
The game's `help` gives the loads, paces, drift and sight, and how plans work.
- The player travels with one party and sees only what it sees. Other parties take orders only
  while they share its camp.
- Nobody dies. The ship's airplane fetches a party that can't go on, and all who are still out when
  the season ends.
- A party has at least 2 people. Unless its goods are chosen by `with`, a new one is given what it
  needs to reach its next depot, and whatever the leader's party can't haul. Flags weigh nothing, and
  stay with the leader unless given.
- Chosen goods may be too little to get home on, but are refused if they would overload either party.
  Mistakes in such a split are answered in this order: its form, its amounts, the party's size, goods
  that the sleds don't hold, more than the new party can haul, and more left over than the leader's can.
- A join gives everyone the average strength by heads, rounded down, and the leader's diet.
  If they can then move, the count of nights toward a rescue starts afresh.
- Strength runs from 12 to 0. A day costs 1 on at least half the food, 3 on less, and 2 more without
  enough fuel. A fully fed day without marching or searching restores 1.
- At 4 strength or less a party goes at two thirds of its pace, and at 0 it can't move. After four
  nights like that it's flown out, and what's on its sleds is lost.
- The day's meal comes off the sleds, before anything is taken from that evening's depot.
- Nobody uses rations at the hut, and each night there restores 1 strength, even to a party that
  has come home. The hut doesn't drift or leak, and counts as a depot, with notes.
- A blizzard stops marching and searching in one region for a day, and cuts sight to a quarter.
- One march in twenty on the Glacier loses a twelfth of the food to a crevasse. Crevasses and
  blizzards go by the mile where the day's march begins.
- Each twenty miles of ice drifts at its own steady speed, from half to one and a half times the
  usual. Drift is sideways, so a depot keeps its mile.
- Any party's march ends early for the day at a depot believed to hold rations, at an unknown or
  refilled depot that's in sight, or on meeting a party from another camp.
- A depot is refilled if food or fuel has been buried in it since the count in the party's records,
  even if it has been emptied again. Flags alone aren't a refill. Sight goes by the party's own
  record of the position.
- Burying adds to the depot that has been found at the camp. If there's none, it lays a new one,
  even beside one that's out of sight. `take all` leaves the flags standing.
- Support parties in one camp do their morning's work one after another, in the order of their
  names, and each sees what the earlier ones did.
- A support party reckons what it needs afresh before each draw, from its records less what its own
  estimate then allows for other parties. A split's share goes by the records alone.
- A support party doesn't search unasked when that day's march, in fair weather, would end at the hut.
  A march that an order or a nearer depot would halt doesn't, even if that depot is expected to be
  empty. Every estimate expects this, of the leader's party too.
- A note holds all that its writers knew, so news can arrive at second hand. So can a depot's
  newer position.
- A support party does as much of a `bury` or `take` as it can. Without a day's rations, it drops an
  order to wait or go south, and all the rest, and goes home. At the hut it can be given new orders.
- Away from the hut, a support party on half rations goes back to full, and writes that down, as
  soon as its strength is 5 or less and its sleds hold 1 food a head. It checks before each thing
  that it does in the morning, so it undoes an order for half at once. It never goes on half by
  itself. Every estimate expects this of support parties.
- On its way north, a support party reckons at full rations, whatever it's eating: how much to draw,
  how long the depots ahead will last, and whether it's short enough to search. Its days in hand are
  shown at its present diet, and an order to `take` goes by that too.
- The leader's diet changes only by the player's command, and the leader's estimate keeps to it.
- The estimate assumes fair weather, the usual drift and no leaks. It expects other support parties
  to reach each depot first. It doesn't count on anything that another party was only ordered to
  bury, or on a refill that it hasn't heard of.
- On any day before a depot's latest count, a party is expected to get nothing from it but what it
  has buried there itself. It's still expected to make for that depot, and to halt there. If it's
  due there again, or still, on or after the day of the count, it draws as usual.
- The leader's estimate takes nothing from depots on the way south. On the way north it fills the
  sleds, unless taking only what's needed would save the party from going short or being flown out.
  It searches as a support party would, unless making no search at all ends better, laden or light.
  Getting home counts first, and then not going short. It doesn't pick and choose among searches.
- `march hut` leaves the game running, and `home` ends it on arrival. `quit`, or the end of the
  input, has the leader flown out unless at the hut. The other parties then finish on their own.
- The verdict counts everyone who's at the Pole on the evening when the leader first gets there,
  even a party that was waiting, or is flown out that night. Later arrivals don't count, and without
  the leader there's no visit. Each diary still counts only its own party.
- Depots that are never emptied count as stored in the closing accounts.
- A plan is the player's alone, and is in no diary or note. Only `plan`, `next` and `skip` change it.
  One that isn't understood leaves the old plan, and one with no steps, even `plan ;`, drops it.
- A rehearsal ends at a step that would be refused, or during which the leader's journey would end,
  even on that step's last day. That row has no SHORT, and no estimate follows it.
- A rehearsal sights a depot only from a camp at its mile, as a real march does. It expects others
  to take what the estimate would allow for at that point. It doesn't count on what they bury, on
  what they bring back to the hut, or on their fixing a depot's position.
- At a depot that it finds, a rehearsal expects a note from each party that was due there before that
  day. From then on, what that party had taken so far is in the records, and isn't "allowed" for.
  It expects no note from a party that has yet to take back goods of its own.
