# Notes

## Rules that must always hold
1. My bounce is never more than one higher or lower than the last, and carries me exactly as many cells as it is high.
2. A stone sinks only when I land on it harder than the strength that it shows.
3. I can't stop bouncing unless I'm on a bank.
4. Every river that I'm given can be won.
5. The mist never hides a place that my next bounce could land on, even one that's outside the circle that I clear.
6. I win only by getting home with every letter delivered, and lose only by landing in open water.
7. Logs drift once a turn, straight downstream, unless a sunken stone turns them.
8. Where the mist has cleared, the map tells me the truth about footing, a stone's strength, which keys would sink it, and the way that it would turn any logs that are coming.
9. One q never abandons a trip, whatever the screen is showing, even on a terminal that's too small to play on.
10. A hint never lies. Its count includes the key that it names, and falls each time that I follow it, so I win within the turns promised. I'm told that a trip can't be won only if no keys would win it.
11. Asking for a hint never changes my trip.
12. The mist changes only what I see. The same keys on the same river always give the same trip, hints and score, in thin mist and in thick, so a hint may rely on what the mist hides.
13. In either mist, a higher bounce clears all that a lower one would from the same cell.
14. Hints aside, I'm never told only to undo while I could still win.
15. While my turns so far are the first of the route that V shows, even after undoing, following the hints wins within par.
16. The same keys do the same things, whether I type them during a hint or after it. So none is lost, and Esc and the next key count as two, as does Alt with a key. The one exception is an Esc that begins one of the terminal's codes, since that's how the arrows are sent. Esc, then `[` or `O`, and a third key right behind them may be read as one code. So may Esc, then `]`, `P` or `_`, and the rest of a terminal's reply.

## Other rules that a player would notice
Bouncing:
- Between keys she's drawn bouncing, but no stone wears and no log moves.
- She sets out at height 1. However long she stops on a bank, she sets off within one of the height that she arrived at.
- A bounce that would leave the map is refused, and takes no turn.

The river:
- Calm and brisk water have three islands, and wild water has four.
- A current lets a log in at its top in two turns of every five.
- Logs slip past a standing stone, and don't shield it from a landing. Such a log isn't drawn while she or a key's letter is on the stone, as the cell has no room.
- A log over a sunken stone is footing.
- A stone shows its lean, and a sunken one has the current's color, only where logs will pass. So she can sink one without knowing its lean, and it then turns a current that's diverted to it later.
- A key's letter is at the left of its cell, unless a `<` is showing there.
- A place's signs show `✉` exactly while she has its letter, and home's show `⌂` through the mist once the bag is empty.

The mist:
- She clears a circle, whose radius is half a cell more than README.md's distance. So the thick circle at height 4 is the thin one at height 2.
- Mist that has cleared stays clear, unless the turn is undone. The places that she's heading for show through it, and nothing in the water does.
- The choice of mist lasts until she quits, on every river and in the replay.

Hints:
- A hint comes only when she asks, and stays until the trip changes or starts afresh. H does nothing after a win, or on any other screen.
- H always names a key on the turn that U goes to.
- A hinted bounce key has a background that no other key has, in the rules too, and even with 16 colors. It keeps its underline if it sinks a stone.

Words and the score:
- With only water in reach, she's told to undo. On either bank she's told to wait or undo, whether or not a log is coming.
- After u or U, the news is what's left to do, which is just "Get back to ⌂." if the bag is empty.
- Undo has no limit. A win says how many undos she used, and how many hints, if any. H doesn't count again while its answer is showing, and undo gives no hint back. A retry or a new river starts both counts again.
- If a win's score is too long for its line, "Press Enter for the next river." becomes "Enter goes on."

Keys:
- One q quits before a trip's first turn and after a win. At any other time it asks "Abandon this trip?", and Enter or Esc then goes back to the trip, and not to the rules or the replay.
- Neither R nor N can be undone.
- Function keys, mouse reports and text that the terminal marks as a paste do nothing.
