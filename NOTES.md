# Notes

## Open questions about the spec
- **Is it enough that Esc is always a key of its own, unless it begins one of the terminal's codes?** An arrow is sent as Esc, `[` or `O`, and a letter, so the same three keys typed during a hint look just like it. We keep the arrows, and this is the one exception to rule 16. Esc and then `[` or `O` still goes back to the trip, but with a third key right behind them they may be read as one code. So may Esc, then `]`, `P` or `_`, and then the rest of a terminal's reply. The game uses none of those five keys.

## Rules that must always hold
1. My bounce is never more than one higher or lower than the last, and carries me exactly as many cells as it is high.
2. A stone sinks only when I land on it harder than the strength that it shows.
3. I can't stop bouncing unless I'm on a bank.
4. Every river that I'm given can be won.
5. The mist never hides a place that my next bounce could land on.
6. I win only by getting home with every letter delivered, and lose only by landing in open water.
7. Logs drift once a turn, straight downstream, unless a sunken stone turns them.
8. Where the mist has cleared, the map tells me the truth about footing, a stone's strength, which keys would sink it, and the way that it would turn any logs that are coming.
9. One q never abandons a trip, whatever the screen is showing.
10. A hint never lies. If I follow the hints, I win within the turns promised, and I'm told that a trip can't be won only if no keys would win it.
11. Asking for a hint never changes my trip.
12. The mist changes only what I see. The same keys on the same river give the same trip, hints and score in thin mist and in thick.
13. In either mist, a higher bounce clears all that a lower one would from the same cell.
14. Hints aside, I'm never told only to undo while I could still win.
15. While I'm on the route that V shows, following the hints wins within par.
16. The same keys do the same things, whether I type them during a hint or after it.

## Other rules that a player would notice
- The game goes by turns. Between keys she's drawn bouncing, but no stone wears and no log moves.
- She sets out at height 1, so her first bounce is 1 or 2 high.
- A bank doesn't reset her height. She may stop there for as long as she likes, and sets off within one of the height that she arrived at.
- With only water in reach, she's told to undo. On either bank she's told to wait or undo, whether or not a log is coming.
- She has to reach the far bank, which gets a letter as each island does.
- She doesn't go down with a stone that she sinks. She springs off, and loses only that footing.
- A stone shows its lean only if logs will pass it. So she can sink one without knowing its lean, and it then turns a current that's diverted to it later.
- A sunken stone has the current's color only where logs will pass.
- A key's letter is at the left of its cell, unless a `<` is showing there.
- A bounce that would leave the map is refused, and takes no turn.
- A stone that shows 0 still takes one last landing.
- Logs slip past a standing stone, and don't shield it from a landing. A log over a sunken stone is footing.
- A log that's passing a standing stone isn't drawn while she or a key's letter is on that stone, as the cell has no room.
- A log that's turned into an island or a bank is gone.
- She clears a circle whose radius is twice her height in thin mist, and her height in thick. Both are rounded alike, so the thick circle at height 4 is the thin one at height 2.
- In thick mist, at heights 1 to 3, she also clears the four cells that a higher bounce could land on, just outside her circle. They stay clear like any others.
- The mist is thin unless `--mist` says thick. The choice lasts until she quits, through undo, U, a retry, every next river and the replay.
- Mist that has cleared stays clear, unless the turn is undone. The places that she's heading for show through it.
- After u or U, the news is what's left to do, which is just "Get back to ⌂." if the bag is empty.
- Undo has no limit, and a win says how often it was used. A retry starts that count again.
- R and N throw a trip away without asking, since they need Shift. Neither can be undone.
- A hint's count includes the key that it names. It's 1 whenever a key wins at once, and it falls each time that a hint is followed.
- While her turns so far are the first of V's route, even after undoing, H names a key and counts at most par less those turns. Once she has strayed, U never goes back past her last turn on that route.
- U works only while a hint offers it, and counts as one undo for each turn that it takes back. H always names a key on the turn that it goes to.
- A hint may rely on what the mist hides. It stays until the trip changes or starts afresh, and the game never volunteers one. H does nothing after a win, or on any other screen.
- H answers within two seconds, even on a trip of a thousand turns, and keys typed meanwhile aren't lost. The same keys on the same river always give the same hints.
- If H would name a key on the turn just before, that's the turn offered. Further back, the two seconds come first, and U goes to the latest win that was found in time. The line ends with "Or try u, then H." exactly if some later turn was neither ruled out nor searched as fully as H would search it.
- The hinted key has a bright background that no other key has, on the map, on its pad and in the rules. It keeps its underline if it sinks a stone, and stands out with 16 colors and with none. A hint of space lights nothing.
- A win says how many hints were given, if any. Each answer counts as one, but H while its answer is showing doesn't. Undo gives none back, and a retry or a new river starts the count again.
- A score doesn't say whether she watched V.
- If a win's score is too long for its line, "Press Enter for the next river." becomes "Enter goes on."
- Calm and brisk water have three islands, and wild water has four. Rougher water has fewer and weaker stones, on average.
- The same river number and water always give the same river.
- Esc and the next key count as two keys, however close together they come, so Alt with a key counts as Esc and that key. Function keys and mouse reports do nothing.
- One q quits before a trip's first turn and after a win, and Ctrl-C always does.
- The first q in a trip asks "Abandon this trip?", even on a terminal that's too small to play on. Enter or Esc then goes back to the trip, and not to the rules or the replay.
