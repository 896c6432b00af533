# Take Down the Tower

A terminal game about dismantling condemned fantasy towers, beam by beam. Hire carpenters, masons or
a giant, set props and order pieces down. Each day the weight finds new paths to the ground, and
whatever is overloaded buckles. Eight contracts run from a dovecote, by way of a wizard's tower that
leans over a bakery, to twin spires and a turret on a floating stone.

    stet build
    tmp/main                    # needs a UTF-8 terminal of at least 80 by 24
    tmp/main --saves tmp/saves  # keeps the campaign in that folder

The campaign is saved as you play, in `take-down-the-tower` under `$XDG_STATE_HOME` or
`~/.local/state`. A finished job keeps its moves until you start it again, so you can open its account
from the board, and replay or undo any of its collapses.

A game never saves over a campaign other than the one that it last loaded or wrote. If you restore a
backup while it's running, or a second game plays in a copy of the folder, it leaves that file as it
is and warns NOT SAVED. Put its own campaign back, or delete the file, and it saves again. Quit, and
the next game starts from the file. One limit is left: a save takes a last look at the file just before
replacing it, and what another program puts there in the instant between is lost. So it's still best
to quit before you restore a backup.

A job in which nothing fell counts as soon as it's finished. One in which anything fell counts only
when you leave it finished: by going to the board, by starting it again, or by the game ending in any
way once its last day is saved. Undo it before that, and it leaves no trace. A result that has counted
is yours for good. Undoing the job later restores the tower, the crews, the money and the neighbors,
but takes away no star and no contract.

| Key | What it does |
|-|-|
| arrows, hjkl, Tab | Pick a piece, and see its loads against its limits, now and tonight |
| c, m, g | Hire a carpenter, a mason or the giant. A capital sends one home |
| x, X | Order the piece down, by its usual trade or by the giant, or call that off |
| p | Try a prop under it |
| Enter | Work the day |
| i, v | Show every load as a percentage, or the tower as it will be tonight |
| r | Replay the last collapse, and then each one before it. The arrows step, and u undoes it |
| u, U | Undo a move, or redo one |
| R | Start the job again |
| F | Ask the foreman what profit he'd make from here. It's free |
| f | Let him make the next move. The job then earns two stars at most |
| ?, Esc, q | Read the rules, go back, or quit |

Alt with a key does nothing. A terminal sends that as Esc and the key, so a key that follows Esc within
about a twentieth of a second is taken as Alt, and then neither does anything. A second Esc still counts.

## Redo
While you're giving orders, U puts back the move that was last undone, and then the next, until the
job is where it was before you began undoing. It goes one move at a time, whether they were taken back
by u, by undoing a collapse or by going back to a morning. A day on which something fell opens its
replay, where U does nothing, so holding it stops at each collapse. It does nothing on an account or
while you're trying a prop either, and at a question it counts as no.

Any new move forgets what could be redone, even the very move that was waiting. So do starting again,
going to the board and quitting, and nothing else does.

## The foreman
The foreman takes over from wherever you stand, if he sees a way to take the rest of the tower down
with nothing more falling, paying as he goes. F quotes the profit that the account would show, and f
makes his next move. You can move in between, and he goes on from there. If he sees no way, he offers
to go back to the latest morning from which he has one. f and F leave that offer showing, so you can
hold them.

A job with any move of his in it earns two stars at most. Undo that move and it no longer counts,
unless you redo it. Asking and going back are free, and moves that were saved before his help had a
price count as yours.

While you've kept to his plan exactly, he plays it. Otherwise he calls off orders, hires and sends
crews home as it pays him to, and takes the richest finish that he can make from these:
- With six pieces or fewer standing, props included: any day's work at all.
- With more: a day that takes the next few standing pieces of his plan, by the trades that the plan
  gives them, or takes none. It may also take all the props that aren't his plan's.
- His plan's props, and, when none of those days is safe, the one prop that most eases the next.

Those are his limits. Until six pieces are left he doesn't change his plan's order or give the giant
other work, and he tries few props, so he can miss a way that you'd find, or a richer one. He's most
likely to on the later towers, once their pieces have been taken in another order.

## How the towers work
A tower is an elastic frame with rigid joints, solved as an engineer would. Each member is pushed,
pulled and bent, and has a limit for each. A tower has to stand twice a day: with the crews on it,
and then without what they took. The most overloaded member buckles and lands on the floor below,
the loads are worked out again, and so on until what's left is at rest.

## What's proved
Where a rule names a key in a job, what's proved is what the job does with that key. That the key gets
there from the keyboard is only tested.

**What falls**
- A piece falls for one of two reasons. It buckles, because one of its loads is over its limit, and
  it has the highest percentage, or in a tie the lowest number. Or no chain of standing pieces joins
  it to the ground, and then all that's joined to it goes too. Nothing buckles while a piece is
  loose.
- After a day is worked, every standing piece has a path to the ground, every standing member has
  gauges, and no load is over its limit. A percentage is over 100 just when the load is over the
  limit.
- If nothing is loose or overloaded, either now or in tonight's tower, the day drops nothing, adds
  no damages and leaves just that tower.

These take the loads, limits and weights as the game works them out. That those are right, and that
the screen shows them, is only tested.

**The replay**
- The collapse that's kept for the replay is all of that day's steps, in order. It leads from the
  morning's tower to the night's, and each step starts from what the one before left. The only other
  change is that the pieces on order are salvaged, once, and props may be. That only idle props go
  is only tested.
- A replay is always of a day on which something fell in this job. That r goes through them all, and
  that the screen shows that day, is only tested.
- In a step, what falls is gone, a beam gains just the weight that lands on it, and nothing else
  changes. No other move drops anything. Which beam catches a piece, whether it flies away, what it
  costs, and that the injuries that a replay names add up to what's charged, are only tested.

**Undo, redo and money**
- Undoing a move restores the whole job as it was before it, and a refused move changes nothing.
  That u takes back exactly one move while you're giving orders is only tested.
- In a replay, u restores the whole job as it was just before the day of that collapse was worked,
  however many moves ago that was.
- While you're giving orders, U puts back the next undone move, if there is one, and that move is
  never refused. In a replay, at a question or while you're trying a prop, U leaves the job alone.
  What a redo says, picks and replays is only tested.
- Undoing some moves and redoing as many restores the whole job, whether you went back by u, by
  undoing a collapse or by going back to a morning.
- A new move forgets what could be redone, and no other key in the job does. That reading the help or
  watching a replay forgets nothing, and that leaving or starting again forgets it all, is only tested.
- A job can always be rebuilt from its list of moves, with its undo history and who made each move.
  That the saved file gives that list back, and that the next version plays it the same way, is only
  tested.
- Each fee, prop and day is paid for in full, from what was in the purse before it. What's been
  spent never exceeds the budget plus the salvage, and only working a day earns salvage. How much it
  earns is only tested.

**The campaign**
- No key or timer makes a best result worse, and every save is of the campaign that's being played.
  Starting the game loses no result and no move of the campaign that it loaded, and counts each job
  that's finished in it.
- A job in which nothing fell counts at once. No other job changes a result while it stays open. The
  key that goes to the board, or starts a job again, counts it if it's finished, and otherwise
  changes no result. How many stars a job earns, and that nothing else is ever added to the record,
  are only tested.
- The campaign always holds the open job's moves, and whose they were. No key changes another job's,
  and only u, or y when asked about starting again or going back, takes any move from a job, finished
  or not. That the campaign reaches the disk, and that the next game starts from it, is only tested.

These are about one running game. That a second game is kept out of the same campaign is only tested.
So is the rule that a game saves over no campaign but its own.

**The foreman**
- When he has a way to finish, he keeps his word. Each of its moves is allowed and drops nothing, and
  the last finishes the job with the profit that he worked out. A quit can't change his way, since it
  depends only on the contract and the job. That it's safe and paid for is checked on every call, by
  playing it before he quotes it. That F shows that profit, and that f makes that way's next move, is
  only tested.
- A move that f makes is his, and no other new move is. It stays his until it's undone, and is his
  again if it's redone. No key, and no start of the game, records three stars for a job with a move of
  his in it. His help never costs more than that third star.
- F changes no job. When he offers a morning, y restores the whole job as it was at the start of a
  day, f and F change nothing, and any other answer leaves the job alone. That it's the day he names,
  and the latest from which he has a way, is only tested.

**The arrows**
- An arrow never moves the opposite way, going by the spots that the game gives the pieces. That the
  screen has them there, and that the arrows reach them all, is only tested.

These cover the calls that return: that the game never panics or hangs is only tested. The compiler
also checks that neither a move nor the foreman can read a clock, a file or a random number, and that
only one function saves a file.

## What's only tested
- That the loads are right. They're compared with textbook cases, random frames are checked for
  balance at every joint, and a lone post has to read the weight of any tower that's put on it.
- That the screen shows those loads. On generated jobs of every contract, at 80 by 24, tests read
  the panel, the labels and the colors, say from the screen alone what will fail first, and work the
  day.
- That every contract has a safe solution within its budget, by playing the foreman's plan for each.
- That the foreman finds a way, and how rich it is. He's compared with a search of every move for the
  last six pieces, and with going on with his plan from each of its days. His quote also has to hold
  when his moves are made by hand.
- That he answers within two seconds, on five slow jobs. The slowest job known, which is one
  of them, takes about 0.7 s. Nothing cuts his search short.
- That the game keeps up with a held key, on every screen, and saves a move while slow keys wait
  behind it. Each key takes longer as a job gains moves, so that has a limit. It's tried at 27,000
  moves, and the game began to lag at about 80,000, which takes holding x for 45 minutes.
- Saving. Generated jobs go through the file, and a save meets kills, power cuts, bad disks and
  files that are swapped under it. The saves in src/kept_saves have to go on giving the same towers,
  money, collapses and stars.
- That the arrows lead from any standing piece or prop to any other, and go to something near. That's
  tried at every stage of generated jobs, and the first also on heaps, rows and clusters of spots.
- The keys, that they do nothing with Alt or while the terminal is too small, and that an allowed move
  is accepted.

As the game starts, it checks that each saved job's moves are allowed.

## The code
| In src/ | What's there |
|-|-|
| statics, strain, collapse | The forces, the gauges that decide what buckles, and the steps of a collapse |
| piece, crew, props, street, ledger | Materials, trades, props, neighbors and money |
| site, job | The rules of a day, undo and redo |
| contract, towers, campaign, save | The contracts with their plans, and the player's progress |
| foreman, search, choices | The foreman's answers, his search for a finish, and what he thinks of trying |
| app, desk, replay, arrows | The state of the interface, and where the arrows lead |
| view, board_view, desk_view, help | The screens and their keys |
| scene, panel, layout, palette | Drawing |
| proofs/ | Lemmas about paths to the ground, replayed moves and the foreman's word |
