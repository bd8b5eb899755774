# Notes

## Open questions about the spec
- **Does she go down with a stone that she sinks?** We say no. She springs off as it goes, and what she loses is that footing for the trip home.
- **Does a bank reset her height?** We say no, since height changes by at most one per turn. She may stop on a bank for as long as she likes, and sets off within one of the height that she arrived at.
- **Does she have to reach the far bank?** We say yes, since the game is to cross the river. It gets a letter, as each island does.

## Rules that must always hold
1. My bounce is never more than one higher or lower than the last, and carries me exactly as many cells as it is high.
2. A stone sinks only when I land on it harder than the strength that it shows.
3. I can't stop bouncing unless I'm on a bank.
4. Every river that I'm given can be won.
5. The mist never hides a place that my next bounce could land on.
6. I win only by getting home with every letter delivered, and lose only by landing in open water.
7. Logs drift straight downstream, unless a sunken stone turns them.
