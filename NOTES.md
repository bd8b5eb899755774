# Notes

## Open questions about the spec
- **Does she go down with a stone that she sinks?** We say no. She springs off as it goes, and what she loses is that footing for the trip home.
- **Does a bank reset her height?** We say no, since height changes by at most one per turn. She may stop on a bank for as long as she likes, and sets off within one of the height that she arrived at.
- **Does she have to reach the far bank?** We say yes, since the game is to cross the river. It gets a letter, as each island does.
- **Should every stone show its lean?** We say no, to keep the map quiet. So she can sink one without knowing its lean, and it then turns a current that's diverted to it later.
- **Should R and N ask before they throw a trip away, as q does?** We say no, since they need Shift. Neither can be undone.

## Rules that must always hold
1. My bounce is never more than one higher or lower than the last, and carries me exactly as many cells as it is high.
2. A stone sinks only when I land on it harder than the strength that it shows.
3. I can't stop bouncing unless I'm on a bank.
4. Every river that I'm given can be won.
5. The mist never hides a place that my next bounce could land on.
6. I win only by getting home with every letter delivered, and lose only by landing in open water.
7. Logs drift once a turn, straight downstream, unless a sunken stone turns them.
8. Where the mist has cleared, the map tells me the truth about footing, a stone's strength, which keys would sink it, and the way that it would turn any logs that are coming.
9. One q never abandons a trip, whatever the screen is showing.

## Other rules that a player would notice
- The game goes by turns. Between keys she's drawn bouncing, but no stone wears and no log moves.
- She sets out at height 1, so her first bounce is 1 or 2 high.
- A bounce that would leave the map is refused, and takes no turn.
- A stone that shows 0 still takes one last landing.
- Logs slip past a standing stone, and don't shield it from a landing. A log over a sunken stone is footing.
- A log that's passing a standing stone isn't drawn while she or a key's letter is on that stone, as the cell has no room.
- A log that's turned into an island or a bank is gone.
- Mist that has cleared stays clear, unless the turn is undone. The places that she's heading for show through it.
- Undo has no limit, and a win says how often it was used. A retry starts that count again.
- Calm and brisk water have three islands, and wild water has four. Rougher water has fewer and weaker stones, on average.
- The same river number and water always give the same river.
- One q quits before a trip's first turn and after a win, and Ctrl-C always does.
- The first q in a trip asks "Abandon this trip?", even on a terminal that's too small to play on. Enter or Esc then goes back to the trip, and not to the rules or the replay.
