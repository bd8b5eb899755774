# Reviews

## 2027-01-08, at 5406ffb

### Bugs
1. **On a bank, she's told to undo when waiting would win.**
   - Input: `--river 65 --water brisk`, and then `llj`. She's on the home bank at height 4, with a log on its way.
   - Right answer: advice to wait, or none. She may wait on a bank, and two spaces and then `hhdhgthlajafiwjf` win, "1 over par, with 0 undos."
   - What it did: it said "There's only water in reach. Press u to undo.", as it does when she's sure to splash, and said so again after one wait. The line above says that she can stop and wait, and H says "Hint: press space. You can be home in 18 turns." A player who obeys gives up a good turn, and has an undo on her score.
   - It happens on the far bank too. On brisk river 7, `lllhdswgkhil` delivers its letter, and she's told to undo that. Three spaces and then `ftsgiajagtfssggghjj` win. Of rivers 0 to 299, at least 1 calm, 94 brisk and 86 wild ones have such a position within 14 turns.
2. **Esc and the key after it are both lost if they're typed during a slow hint.** This one is minor.
   - Input: `--river 3284`, and then `tllhhlhhfffgswwjhffwftidksksiwglttwgkittggttasghhgfhjgwgklflddatgji`. Press H, which takes about half a second. Meanwhile press `q`, Esc and, 0.2 s later, `u`.
   - Right answer: she's back in the trip, on turn 66. That's what the same keys at the same pace do once the hint has come, and NOTES.md says that "keys typed meanwhile aren't lost".
   - What it did: it stayed on turn 67, still asking "Abandon this trip?". With `?` in place of `q`, it stayed on the rules.

### For the owner to decide
README.md or NOTES.md allows the first three, so they aren't counted as bugs.
- **H can give up on a player who has followed V's route exactly.** On wild river 3695, `lH` says "No way home found. Press U to go back to turn 0." But `l` is the replay's first key, and the rest of it, `ildhidksgfjdlhhfffaithhgswffjjata`, wins on par. Calm river 2927 does the same after `hhH`. I found 13 such rivers in 9,000, trying only part of each route. Should H always name a key on that route?
- **U can go back 50 turns where one would do, in a trip of only 67.** After the bounces of bug 2, H says "This trip can't be won. Press U to go back to turn 17." Yet `uH` says "Hint: press d. You can be home in 29 turns." Nothing on the screen warns that later turns went unsearched, and U can't be taken back. The rule is that the two seconds come first, but this answer used about a third of them. U went back too far on 4 of 9,000 straying trips. Should the hint say when it isn't sure of the turn?
- **R and N end a trip for good, without asking.** They need Shift, but so does H, and N is the key below it. On calm river 1, `lllNu` leaves her on river 2.
- **A hint of "press space" lights nothing,** though NOTES.md says that the hinted key has a bright background. See `lljH` on brisk river 65. Should "space wait" in the bottom line turn pink?

### Also tried, with nothing found
- In the built game: undo, U, a retry, the replay and the next river in thick mist; H, U and Enter twice; undoing a win and winning again; q in the replay and on a tiny terminal; a paste; bad options; the last river's number; a trip of 10,000 turns; and the hinted key's terminal codes with 256 colors, 16 and none.
- The same keys in both mists, side by side on eight rivers. The status, news and hints matched, and so did every cell that thick mist showed.
- 9,000 straying trips on rivers 1000 to 3999, and about 1,400 more on the 41 hardest rivers found, each ending in H, U and H. None panicked, the first H never took a second, and the second always named a key. slow/survey.stet gives README.md's counts.
- A log is hidden while she's on the stone that it's passing, as NOTES.md says (calm river 1, `tgllhw`). The stone's strength and lean still show, and I saw no harm in it.

## 2027-01-08, a second review, at 63f6e2d
The code hasn't changed since the review above, so its findings stand. I found nothing new that's serious.

### Bugs
All three are minor.
1. **Backspace doesn't undo on a terminal whose Backspace key sends Ctrl-H.**
   - Input: `stty erase '^H'; TERM=vt100 tmp/main --river 1`, then `lll` and Backspace, which is the byte 8 there.
   - Right answer: turn 2. README.md says that "u or Backspace" undoes a turn, and asks only for UTF-8 and 78 by 24.
   - What it did: it stayed on turn 3, and said nothing. It's the same with `TERM` set to xterm or xterm-256color. `u` and the byte 127 both work.
2. **Ctrl-C doesn't quit if it follows Esc during a slow hint.** This may be another face of bug 2 above.
   - Input: the river and bounces of that bug, and H. While it's searching, press Esc and, 0.15 s later, Ctrl-C.
   - Right answer: it quits, as NOTES.md says that Ctrl-C "always does". It does without the Esc, or once the hint has come.
   - What it did: it was still running two seconds later.
3. **After an undo, she's told to deliver letters that she doesn't have.**
   - Input: `--river 1`, and then `llldhhlafjfwidakkgadju`.
   - Right answer: no call to deliver, since every letter has been.
   - What it did: it said "Take a letter to every ✉, and get back to ⌂.", right above "The bag is empty. Get home on what's left!"

### For the owner to decide
- **A hint's count can be 22 turns more than the rest of V's route, for a player who is exactly on it.** README.md allows that: "There may be a shorter win." On wild river 5498, where par is 32, `llhH` says "You can be home in 50 turns." Following the hints ends 6 over par, while the route's other 29 keys, `lddstjllajtfgaggdlittdfkfatff`, win on par. I asked a first hint at every turn of the route on rivers 4000 to 5999 of each water. Of 187,021 answers, 6% counted more than the rest of the route, 439 by ten or more, and 17 named no key. Should H use the rest of that route while she's on it? That would also settle the first question above.
- **A win owns up to hints, but not to V.** On calm river 1 in thick mist, the replay shows a whole win and 83% of the map. A win straight afterward says only "4 under par, with 0 undos." Should the score say that she watched?

### Also tried, with nothing found
- The terminal: Ctrl-Z and `fg`; SIGTERM, SIGHUP, SIGINT and SIGQUIT, after each of which its modes were put back; closing it in a trip; a pipe or /dev/null for input or output; and starting at sizes from 1 by 1 to 1,000 by 500.
- Resizing in a trip, in the replay and during a slow hint, and the rules and a long status line at exactly 78 by 24. Keys typed on a cramped screen or in the replay left the trip alone.
- Function keys, Home, modified arrows, mouse reports and stray bytes, including sequences that contain R, N, H or a bounce key. None played a move or ended a trip. After a win, Enter from the rules or the replay didn't also go on to the next river.
- 100,000 river numbers drawn from the whole range, in each water. Each was built within 10 ms, with a par from 14 to 68.
- 220,000 hints on 2,100 rivers, mixed with stray keys, undos, U and undone wins. None panicked, and H always named a key after U. None counted over 5 turns with an empty bag and a win within 4.
- 150 positions too hard to settle, each followed by 1,000 waits, and a trip with H on each of 1,000 waits. The slowest answer took 0.9 s.
