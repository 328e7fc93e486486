# Notes

## Open questions
- **Does the player see every party?** The brief doesn't say. Here the player travels with one
  party and sees only what it sees. Other parties take orders only while they share its camp.
- **Who rescues a party, and can anyone die?** The brief ends with everyone "home or rescued", so
  nobody dies. The ship's airplane fetches a party that can't go on, and all who are still out when
  the season ends.

## Rules that must always hold
1. Every ration is carried, stored, eaten or lost, and the totals match exactly.
2. I learn what another party took only by meeting someone who knows, or from a note at a depot.
3. A party's return estimate uses only what that party knows.
4. No sled can carry enough to reach the Pole and come back, and none is ever overloaded.
5. A flag never makes a depot harder to find, and a long enough search always finds it.
6. Every expedition ends with everyone home or rescued. Only then are the diaries merged, with
   every entry once, in order of days.
7. A command that's refused changes nothing.
