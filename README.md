# Take Down the Tower

A terminal game about dismantling condemned fantasy towers, beam by beam. Hire carpenters, masons or
a giant, set props and order pieces down. Each day the weight finds new paths to the ground, and
whatever is overloaded buckles. Eight contracts run from a dovecote, by way of a wizard's tower that
leans over a bakery, to twin spires and a turret on a floating stone.

    stet build
    tmp/main                    # needs a UTF-8 terminal of at least 80 by 24
    tmp/main --saves tmp/saves  # keeps the campaign in that folder

The campaign is saved as you play, in `take-down-the-tower` under `$XDG_STATE_HOME` or
`~/.local/state`. A finished job keeps its moves until you start it again, so you can open its account
from the board, and replay or undo any of its collapses.

A job in which nothing fell counts as soon as it's finished. One in which anything fell counts only
when you leave it finished: by going to the board, by starting it again, or by the game ending in any
way once its last day is saved. Undo it before that, and it leaves no trace. A result that has counted
is yours for good. Undoing the job later restores the tower, the crews, the money and the neighbors,
but takes away no star and no contract.

| Key | What it does |
|-|-|
| arrows, hjkl, Tab | Pick a piece, and see its loads against its limits, now and tonight |
| c, m, g | Hire a carpenter, a mason or the giant. A capital sends one home |
| x, X | Order the piece down, by its usual trade or by the giant, or call that off |
| p | Try a prop under it |
| Enter | Work the day |
| i, v | Show every load as a percentage, or the tower as it will be tonight |
| r | Replay the last collapse, and then each one before it. The arrows step, and u undoes it |
| u, R | Undo a move, or start the job again |
| f | Let the foreman make the next move of his safe plan |
| ?, Esc, q | Read the rules, go back, or quit |

## How the towers work
A tower is an elastic frame with rigid joints, solved as an engineer would. Each member is pushed,
pulled and bent, and has a limit for each. A tower has to stand twice a day: with the crews on it,
and then without what they took. The most overloaded member buckles and lands on the floor below,
the loads are worked out again, and so on until what's left is at rest.

## What's proved
**What falls**
- A piece falls for one of two reasons. It buckles, because one of its loads is over its limit, and
  it has the highest percentage, or in a tie the lowest number. Or no chain of standing pieces joins
  it to the ground, and then all that's joined to it goes too. Nothing buckles while a piece is
  loose.
- After a day is worked, every standing piece has a path to the ground, every standing member has
  gauges, and no load is over its limit. A percentage is over 100 just when the load is over the
  limit.
- If nothing is loose or overloaded, either now or in tonight's tower, the day drops nothing, adds
  no damages and leaves just that tower.

These take the loads, limits and weights as the game works them out. That those are right, and that
the screen shows them, is only tested.

**The replay**
- The collapse that's kept for the replay is all of that day's steps, in order. It leads from the
  morning's tower to the night's, and each step starts from what the one before left. The only other
  change is that the pieces on order are salvaged, once, and props may be. That only idle props go
  is only tested.
- A replay is always of a day on which something fell in this job. That r goes through them all, and
  that the screen shows that day, is only tested.
- In a step, what falls is gone, a beam gains just the weight that lands on it, and nothing else
  changes. No other move drops anything. Which beam catches a piece, whether it flies away, and what
  it costs are only tested.

**Undo and money**
- Undo restores the whole job as it was before the move, and a refused move changes nothing in it.
- In a replay, u restores the whole job as it was just before the day of that collapse was worked,
  however many moves ago that was. That the key reaches the replay is only tested.
- Replaying a job's moves is never refused, and gives that same job, with its history. That a file
  gives back the moves, and that the next version plays them the same way, is only tested.
- Each fee, prop and day is paid for in full, from what was in the purse before it. What's been
  spent never exceeds the budget plus the salvage, and only working a day earns salvage. How much it
  earns is only tested.

**The campaign**
- No key or timer makes a best result worse, and every save is of the campaign that's being played.
  Starting the game loses no result and no move of the campaign that it loaded, and counts each job
  that's finished in it.
- A job in which nothing fell counts at once. No other job changes a result while it stays open. The
  key that goes to the board, or starts a job again, counts it if it's finished, and otherwise
  changes no result. How many stars a job earns, and that nothing else is ever added to the record,
  are only tested.
- The campaign always holds the open job's moves. No key changes another job's, and only u, or y
  when asked about starting again, takes any move from a job, finished or not. That the campaign
  reaches the disk, and that the next game starts from it, is only tested.

**The arrows**
- An arrow never moves the opposite way, going by the spots that the game gives the pieces. That the
  screen has them there, and that the arrows reach them all, is only tested.

These cover the calls that return: that the game never panics or hangs is only tested. The compiler
also checks that a move can't read a clock, a file or a random number, and that only one function
saves a file.

## What's only tested
- That the loads are right. They're compared with textbook cases, random frames are checked for
  balance at every joint, and a lone post has to read the weight of any tower that's put on it.
- That the screen shows those loads. On generated jobs of every contract, at 80 by 24, tests read
  the panel, the labels and the colors, say from the screen alone what will fail first, and work the
  day.
- That every contract has a safe solution within its budget, by playing the foreman's plan for each.
- Saving. Generated jobs go through the file, and a save meets kills, power cuts and bad disks. A
  kept save, in src/kept_saves, has to go on giving the same towers, money and collapses.
- That the arrows lead from any standing piece or prop to any other, and go to something near. That's
  tried at every stage of generated jobs, and the first also on heaps, rows and clusters of spots.
- The keys, that they do nothing while the terminal is too small, and that an allowed move is
  accepted.

As the game starts, it checks that each saved job's moves are allowed.

## The code
| In src/ | What's there |
|-|-|
| statics, strain, collapse | The forces, the gauges that decide what buckles, and the steps of a collapse |
| piece, crew, props, street, ledger | Materials, trades, props, neighbors and money |
| site, job | The rules of a day, and undo |
| contract, towers, campaign, save | The contracts with their plans, and the player's progress |
| app, desk, replay, arrows | The state of the interface, and where the arrows lead |
| view, board_view, desk_view, help | The screens and their keys |
| scene, panel, layout, palette | Drawing |
| proofs/ | Lemmas about paths to the ground, and about replayed moves |
