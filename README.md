# Pogo Across the River

A terminal puzzle. You're a mail carrier on a pogo stick, and you can't stop bouncing until you reach a bank. Take a letter to every island and to the far bank, and leave enough stones standing to get home.

    stet build
    tmp/main                            # a random river
    tmp/main --river 42 --water wild    # the water is calm, brisk or wild

It needs a UTF-8 terminal of at least 78 by 24.

## How to play
Each key picks a direction, and makes the next bounce one lower, the same or one higher. Whatever you can land on is lit on the map with its key.

     lower     same     higher
       w        t         i
     a s d    f g h     j k l      The arrows keep the same height too.

- A bounce is 1 to 4 high, and carries you exactly that many cells.
- A digit is a stone's strength, and a landing takes your height off it. If your height is more than the digit, the stone sinks as you spring off.
- Higher bounces clear more of the mist.
- A log (`║║║`) takes any bounce. Logs drift one cell down their current after you land.
- A sunken stone (`↙` or `↘`) turns the current and its logs. A stone in a current shows which way it will topple, as in `3>`.

| Key | |
|-|-|
| Space | Wait a turn, on a bank |
| u or Backspace | Undo a turn |
| R | Retry this river |
| N | Go to the next river. After a win, Enter does too, and the water gets rougher, up to wild |
| V | Watch the round trip that this river was built around. Its length is par, and can often be beaten |
| ? | Show the rules |
| q | Quit. In the middle of a trip, press it twice |

## What's proved
- A bounce is within one of the last one's height, and goes exactly that far in a straight line. While a trip lasts, any such bounce that is 1 to 4 high and stays on the map is allowed.
- A stone sinks exactly when you land on it from higher than its strength. A landing that it survives costs it your height, and no other stone changes.
- You can wait on a bank, and nowhere else. A move that's refused leaves the trip as it was.
- Every cell that your next bounce could land on counts as clear of mist.
- A letter is delivered exactly when you land at its address. You win exactly when you land at home with none left, and splash exactly when you come down with no land, standing stone or log under you.
- The cell that a log goes to next is straight downstream, unless a sunken stone turns it one cell aside, and is never land.

## What's checked on every call
Before you're given a river, its round trip is played through the game's own rules, and the river is thrown away unless that wins. That this search always finds a river is only tested.

## What's only tested
That each key asks for the right direction and height, and that the screen shows the true strengths, mist and previews. So are undo, the logs moving once a turn, and when they enter and leave the map. Generated rivers are also replayed on a separate model of the rules.
