# Pogo Across the River

This is a turn-based puzzle game for the terminal. You're a mail carrier on a pogo stick, and you can't stop bouncing until you reach a bank. You win by taking a letter to every island and to the far bank, and then getting home. Each landing wears down the stone beneath you, so the puzzle is to leave enough footing for the way back.

The game needs a UTF-8 terminal of at least 78 columns by 24 rows.

## A first trip
Build the game, and start it on river 1.

    stet build
    tmp/main --river 1

You're the `@` on the left bank. Type `llld` to bounce to the first island, and the line below the map says:

    A letter for Alder Isle, right through the slot!

Then type `hhlafjfwidakkgadjj` to deliver the other three letters and get home. The screen now says:

    Home and dry, with every letter delivered!
    4 under par, with 0 undos. Press Enter for the next river.

Without `--river`, you get a random river. The water is calm unless you add `--water brisk` or `--water wild`, which tend to have fewer and weaker stones. The same number and water always give the same river. The mist is thin unless you add `--mist thick`.

## How to play
Each key picks a direction, and makes your next bounce one lower, the same or one higher. Whatever you can land on is lit on the map with its key, which is underlined if it would sink a stone.

     lower     same     higher
       w        t         i
     a s d    f g h     j k l      The arrows keep the same height too.

- A bounce is 1 to 4 high, and carries you exactly that many cells. Landing in open water ends the trip.
- A digit is a stone's strength, and a landing takes your height off it. If your height is more than the digit, the stone sinks as you spring off, so even a 0 takes one last landing.
- Higher bounces clear more mist. You see twice your height in thin mist, and only your height in thick.
- A log (`║║║`) takes any bounce. Logs drift one cell down their current after each turn, and are gone if they run aground.
- A sunken stone (`↙` or `↘`) turns the current and its logs. A stone that logs will pass shows which way it will topple, as in `3>`.

| Key | What it does |
|-|-|
| Space | Wait a turn, on a bank. |
| u or Backspace | Undo a turn. |
| H | Ask for a hint. |
| U | Go back to the turn that a hint is offering, as if by pressing u that many times. |
| R | Retry this river. |
| N | Go to the next river. After a win, Enter does too, and the water gets rougher, up to wild. |
| V | Watch the round trip that this river was built around. Its length is par, which can often be beaten. |
| ? | Show the rules. |
| q | Quit. In the middle of a trip or after a splash, press it twice. |

Backspace undoes only on a terminal where it sends the byte 127, but u works everywhere. R and N end a trip without asking, and Ctrl-C always quits at once. If you type Esc and then `[`, `O`, `]`, `P` or `_` during a hint, the keys after them may be mistaken for a terminal's code.

## Hints
H takes no turn, and gives one of three answers within two seconds, even after a thousand turns.
- **"Hint: press d. You can be home in 20 turns."** A bounce's key turns bright pink on the map and on its pad, or is in reverse video if there's no color. There may be a shorter win.
- **"This trip can't be won. Press U to go back to turn 5."** That's the latest turn from which the game found a win.
- **"No way home found. Press U to go back to turn 5."** The search gave up, so the trip may or may not be lost. It gives up after a million steps, or if the wear of more than 32 stones matters at once. That happened to 0.3% of the hints on the 3,000 straying trips of slow/survey.stet.

If the game couldn't rule out or fully search every turn after the one that it offers, U may go back further than it has to. The line then ends with **"Or try u, then H."**

## What's proved
The compiler proves these for every river and every trip.
- **Bounces** go just as high and as far as you asked, and while a trip lasts, any that's 1 to 4 high and stays on the map is allowed. You can wait on a bank and nowhere else. A refused move leaves the trip as it was, and undo puts it back by one turn.
- **Stones and logs** wear, sink, topple and drift as described above.
- **Letters** are delivered exactly when you land at their addresses. You win exactly when you land at home with none left, and splash exactly when you land with no footing.
- **The mist** clears just as far as it should, and never hides a cell that your next bounce could land on. No move brings it back, and no key changes how thick it is.
- **A hint** that names a move counts a real win, and following it either wins or lowers the count. The count is 1 if a move wins at once, and is within par while you've only followed V's route. A trip is called lost only if no moves would win it. Asking never changes your trip.
- **U** goes back to a turn from which you can win, and never past your last turn on V's route. It doesn't skip the turn just before if a full search finds a win there. If it skips any other such turn, and the trip wasn't lost by then, you're warned.
- **The map's symbols** tell the truth, where the mist has cleared, about a stone's strength, the way that a sunken one fell, and whether there's a log on the water. A stone shows its true lean if the game finds that logs will pass it, though finding those that are still to come is only tested.
- **A key's preview** tells what its bounce would do. The key is lit exactly if it lands on footing, and underlined exactly if it sinks a stone.
- **The advice** that comes without H never tells you only to undo while you could still win, and q asks before it abandons a trip.

These proofs stop at the choice of a hint, a symbol, a color, a line of advice or whether to quit. They don't cover reading the keys or drawing the screen.

That a river can be won is checked every time one is built. Its round trip is played through the game's rules, and the river is thrown away unless that wins.

## What's only tested
- **The keys** do what this page says. Apart from that case of Esc, they do the same whether you type them during a hint or after it.
- **The screen** is compared with the trip, cell by cell, on generated trips in both mists. Examples cover the words, the score, the animation, and terminals with 16 colors or none.
- **The mist** that you choose changes only what you see.
- **Hints** come in time, usually settle a position, and don't warn you needlessly. On the turn that U goes to, H names a key.
- **A river** gets built for every number that can come up at random, which is 0 to 9,999. Generated rivers have the right islands and letters, and are also won on a separate model of the rules.

To check all of this yourself, run `stet prove --thorough` and `stet test --thorough --scripts`. The slowest hint is timed separately, by slow/hard_hint.stet. NOTES.md has the finer rules.
