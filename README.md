# Pogo Across the River

A terminal puzzle. You're a mail carrier on a pogo stick, and you can't stop bouncing until you reach a bank. Take a letter to every island and to the far bank, and leave enough stones standing to get home.

    stet build
    tmp/main                            # a random river
    tmp/main --river 42 --water wild    # the water is calm, brisk or wild
    tmp/main --mist thick               # the mist is thin, or thick for a harder game

It needs a UTF-8 terminal of at least 78 by 24.

## How to play
Each key picks a direction, and makes the next bounce one lower, the same or one higher. Whatever you can land on is lit on the map with its key, which is underlined if it would sink a stone.

     lower     same     higher
       w        t         i
     a s d    f g h     j k l      The arrows keep the same height too.

- A bounce is 1 to 4 high, and carries you exactly that many cells.
- A digit is a stone's strength, and a landing takes your height off it. If your height is more than the digit, the stone sinks as you spring off.
- Higher bounces clear more of the mist. You see twice your height in thin mist, which is the default, and only your height in thick. In either, you see wherever your next bounce could land.
- A log (`║║║`) takes any bounce. Logs drift one cell down their current after you land.
- A sunken stone (`↙` or `↘`) turns the current and its logs. A stone that logs will pass shows which way it will topple, as in `3>`.

| Key | |
|-|-|
| Space | Wait a turn, on a bank |
| u or Backspace | Undo a turn |
| H | Ask for a hint |
| U | Go back to the turn that a hint offers, as if by pressing u that many times |
| R | Retry this river |
| N | Go to the next river. After a win, Enter does too, and the water gets rougher, up to wild |
| V | Watch the round trip that this river was built around. Its length is par, and can often be beaten |
| ? | Show the rules |
| q | Quit. In the middle of a trip or after a splash, press it twice, on any screen |

## Hints
H takes no turn, and answers in one of three ways. A win says how many answers you had.
- **"Hint: press d. You can be home in 20 turns."** The key is bright pink on the map and on its pad, or in reverse video if there's no color. There may be a shorter win.
- **"This trip can't be won. Press U to go back to turn 5."** That's the latest turn from which the game finds a win.
- **"No way home found. Press U to go back to turn 5."** The search reached its limit, so the trip may or may not be lost.

The limit is 1,000,000 steps for a position, where a step tries one move or compares two positions. It also gives up if the wear of more than 32 stones matters at once.

To find the turn to go back to, it first gives the turn just before a full search, and offers that turn if H would name a key there. All earlier turns share 12,000,000 steps, so that the answer comes within two seconds. If many hard turns use those up, U may go back further than it has to, and the line ends with **"Or try u, then H."** That means that some turn after the offered one was neither ruled out nor searched as fully as H would search it.

It was tried on rivers 0 to 999 of each water, following part of the tested route and then straying, with H at every turn. The limit was reached by 262 of 89,675 hints (0.3%), on 24 of the 3,000 trips. A hint took about 1 ms on average, and the slowest took 0.6 s. slow/survey.stet repeats this.

## What's proved
Of the rules:
- A bounce is lower, the same or higher as asked, by at most one, and goes exactly that far in the direction asked. While a trip lasts, any such bounce that is 1 to 4 high and stays on the map is allowed.
- A stone sinks exactly when you land on it from higher than its strength, and topples the way that it leans. A landing that it survives costs it your height and leaves its lean alone, and no other stone changes.
- You can wait on a bank, and nowhere else. A move that's refused leaves the trip as it was.
- In either mist, every cell that your next bounce could land on counts as clear. A landing clears exactly those cells and a circle, whose radius is twice your height in thin mist and your height in thick, plus half a cell.
- A higher bounce clears all that a lower one would from the same cell, and no turn brings the mist back. No key changes the mist that you chose.
- A letter is delivered exactly when you land at its address. You win exactly when you land at home with none left, and splash exactly when you come down with no land, standing stone or log under you.
- In each turn, whether you bounce or wait, every log moves exactly once: one cell straight downstream, unless a sunken stone also turns it one cell aside. A log is gone only if that takes it onto land or off the map. New ones come in only at the top of a current, in two turns of every five.
- The game plays each move once, by these rules. Undo puts the trip back as it was before the last turn.

Of hints:
- The move that a hint names begins a win of exactly the turns that it counts, from the trip as it now is. If you play it, you've won, or the next hint names a move with a smaller count.
- A hint says "This trip can't be won" only if no moves at all would win it. "No way home found" promises nothing.
- While your turns so far are the first of the route that V shows, a hint names a move and counts at most par less those turns. If a move wins at once, it names such a move and counts 1.
- The turn that's offered is an earlier one, from which the trip can be won, and is never before your last turn on V's route. Going back puts the trip as it was then, counts an undo for each turn, and does nothing without an offer.
- The offer doesn't skip the turn just before if a full search of it finds a win. If it skips any other such turn, and the trip wasn't lost by then, it carries the warning.
- Asking changes neither the trip nor what undo would bring back. It counts one hint, or does nothing if an answer is showing or you've won.

Of what you're shown:
- A stone in sight shows its true strength. It shows its true lean if a log is on it, or if the game finds that one is coming. Finding the logs that are coming is only tested.
- Water or a sunken stone in sight shows a log exactly if one is there, and a sunken stone points the way that it fell.
- Both of those go for the cell beneath you too, unless you've splashed. In the mist, all that's in the water looks alike.
- A place's signs show `✉` exactly while you have its letter, and home's show `⌂` once the bag is empty, in the mist or out of it.
- A bounce's preview tells truly whether it would sink a stone, wear it and by how much, ride a log, splash, deliver or win.
- A key is lit exactly if it lands you on some footing. A lit key is underlined and has the warning color exactly if it sinks a stone. A hint changes its color, but not its underline.
- The advice that comes without H tells you to undo, with no word of waiting, only if no moves at all would win.
- From a trip's first turn until it's won, q quits only once it has asked "Abandon this trip?". Ctrl-C, R and N end a trip without asking.

These last proofs stop at the choice of a hint, a symbol, a preview, a color, a line of advice or whether to quit. Reading the keys and drawing the screen are only tested.

## What's checked on every call
Before you're given a river, its round trip is played through the game's own rules, and the river is thrown away unless that wins. It's only tested that the search finds a river, which is tried for every river that can come up at random.

## What's only tested
- **The screen.** After each turn of generated trips, on the tested route and off it, in both mists, every cell of the map is compared with the trip, for its strength, lean, logs, mist, lit key and warning color. Examples cover the rest: that a key's letter hides neither a strength nor a lean, which cells have a sign or a current, the other colors, the words, the score and the animation.
- **The mist.** That `--mist` chooses it, that the map is drawn in it during a bounce, in the replay and on the next river, and that the same keys give the same trip, hints and score in both. The code that plays a turn, finds a hint or scores a win is never told which mist you chose.
- **Other terminals.** With 16 colors, nothing is drawn in its background's color, and each kind of key has its own, as does the hinted one. With none, a key that's hinted or would sink a stone still stands out.
- **The keys.** That each asks for the right direction and height, that one q only brings up the question, and that undo, retry, the next river and the replay do what their keys say. Generated runs of keys do the same whether they arrive apart or all together, as they do during a hint, and Esc is tried with every ASCII key behind it.
- **Hints.** That a search usually settles a position, that the turn offered is the latest with a hint and H there names a key, that H after u searches just as the offer did, that there's no warning when none is due, how long an answer stays, its words and its highlight, and that a retry or a new river starts the count again. On small rivers, verdicts are also compared with trying everything. test/hints.stet and slow/hard_hint.stet time a hint after a thousand turns, and type ahead of it.
- **The rivers.** That you start at home with a letter for every other place, the number of islands, that rougher water has fewer and weaker stones, and that a number keeps giving the same river. Generated rivers are also replayed on a separate model of the rules.
