# Take Down the Tower

This is a terminal game about dismantling condemned fantasy towers, beam by beam. You hire carpenters,
masons or a giant, set props and order pieces down. Each day the weight finds new paths to the ground,
and whatever is overloaded buckles. Your aim is to clear the site at a profit, with nothing falling on
the neighbors. Eight contracts run from a dovecote, by way of a wizard's tower that leans over a
bakery, to twin spires and a turret on a floating stone.

## Running it
The game needs a UTF-8 terminal of at least 80 by 24. Build it, and start it:

    stet build
    tmp/main

It saves your campaign as you play, in `take-down-the-tower` under `$XDG_STATE_HOME` or
`~/.local/state`. To keep it in another folder, name that with `--saves`.

## A first job
Start a new campaign with `tmp/main --saves tmp/first-job`, and type these keys. The game opens on the
board of contracts.

| Keys | What they do |
|-|-|
| `Enter` | You take the Dovecote, with #9, its weathercock, picked. |
| `c` `c` | You hire two carpenters, who can each take two pieces a day. |
| `x` `j` `x` `Tab` `x` `Tab` `x` `Enter` | You order #9, #6, #7 and #8 down, and work the first day. |
| `x` `Tab` `x` `Tab` `Tab` `x` `Tab` `x` `Enter` | They take #4, #5, #2 and #3 on the second. |
| `C` `x` `Enter` | One goes home, and the other takes #1. |

The account then says "Done in 3 days", and shows these figures:

    The site is clear   ★★★

    Budget                      40
    Salvage                     52
    Wages, tolls and props     -43
    Damages                      0
    Profit                      49
    The foreman's profit        49

Enter goes back to the board, where the next contract is now on offer, and q quits.

## The keys
| Key | What it does |
|-|-|
| arrows, hjkl, Tab | Pick a piece, and see its loads against its limits, now and tonight |
| c, m, g | Hire a carpenter, a mason or the giant. A capital sends one home |
| x, X | Order the piece down, by its usual trade or by the giant, or call that off |
| p | Try a prop under it |
| Enter | Work the day |
| i, v | Show every load as a percentage, or the tower as it will be tonight |
| r | Replay the last collapse, and then each one before it. The arrows step, and u undoes it |
| u, U | Undo a move, or redo one |
| R | Start the job again |
| F | Ask the foreman what profit he'd make from here. It's free |
| f | Let him make the next move. The job then earns two stars at most |
| ?, Esc, q | Read the rules, go back, or quit |

Alt with a key does nothing. A terminal sends that as Esc and the key, so a key that follows Esc within
about a twentieth of a second is taken as Alt, and then neither does anything. A second Esc still counts.

## Money and stars
A job starts with its budget in the purse, and salvage adds to that. It's done when none of the tower is
standing, however it came down, and its profit is the purse less the damages. It earns one star for a
profit of 0 or more, which opens the next contract. It earns two if nothing fell or flew away as well,
and three if it also matched the profit of the foreman's plan.

A job in which nothing fell counts as soon as it's finished. One in which anything fell counts only
when you leave it finished: by going to the board, by starting it again, or by the game ending in any
way once its last day is saved. Undo it before that, and it leaves no trace. A result that has counted
is yours for good. Undoing the job later restores the tower, the crews, the money and the neighbors,
but takes away no star and no contract.

A finished job keeps its moves until you start it again, so you can open its account from the board,
and replay or undo any of its collapses.

## How the towers work
A tower is an elastic frame with rigid joints, solved as an engineer would. Each member is pushed,
pulled and bent, and has a limit for each. A tower has to stand twice a day: with the crews on it,
and then without what they took. The most overloaded member buckles and lands on the floor below,
the loads are worked out again, and so on until what's left is at rest.

## Redo
While you're giving orders, U puts back the move that was last undone, and then the next, until the
job is where it was before you began undoing. It goes one move at a time, whether they were taken back
by u, by undoing a collapse or by going back to a morning. A day on which something fell opens its
replay, where U does nothing, so holding it stops at each collapse. It does nothing on an account or
while you're trying a prop either, and at a question it counts as no.

Any new move forgets what could be redone, even the very move that was waiting. So do starting again,
going to the board and quitting, and nothing else does.

## The foreman
The foreman takes over from wherever you stand, if he sees a way to take the rest of the tower down
with nothing more falling, paying as he goes. F quotes the profit that the account would show, and f
makes his next move. You can move in between, and he goes on from there. If he sees no way, he offers
to go back to the latest morning from which he has one. f and F leave that offer showing, so you can
hold them.

A job with any move of his in it earns two stars at most. Undo that move and it no longer counts,
unless you redo it. Asking and going back are free, and moves that were saved before his help had a
price count as yours.

While you've kept to his plan exactly, he plays it. Otherwise he calls off orders, hires and sends
crews home as it pays him to, and takes the richest finish that he can make from these:
- With six pieces or fewer standing, props included: any day's work at all.
- With more: a day that takes the next few standing pieces of his plan, by the trades that the plan
  gives them, or takes none. It may also take all the props that aren't his plan's.
- His plan's props, and, when none of those days is safe, the one prop that most eases the next.

Those are his limits. Until six pieces are left he doesn't change his plan's order or give the giant
other work, and he tries few props, so he can miss a way that you'd find, or a richer one. He's most
likely to on the later towers, once their pieces have been taken in another order.

## Backups
A game never saves over a campaign other than the one that it last loaded or wrote. If you restore a
backup while it's running, or a second game plays in a copy of the folder, it leaves that file as it
is and warns NOT SAVED. Put its own campaign back, or delete the file, and it saves again. Quit, and
the next game starts from the file.

## Limits
- A save takes a last look at the file just before replacing it, and what another program puts there
  in the instant between is lost. So it's best to quit before you restore a backup.
- A job can have any number of moves, but each key takes longer as it gains them. A held key begins to
  lag at about 80,000 moves, which takes holding x for 45 minutes.
- Nothing cuts the foreman's search short. The slowest job known takes him about 0.7 s.

## What's proved
`stet prove --thorough` proves these for every input. They're about one running game, and the calls
that return. They take the loads, limits and weights as the game works them out. Where one names a key
in a job, it's about what the job does once it has that key.

**What falls**
- A piece falls for one of two reasons. It buckles, because one of its loads is over its limit, and
  it has the highest percentage, or in a tie the lowest number. Or no chain of standing pieces joins
  it to the ground, and then all that's joined to it goes too. Nothing buckles while a piece is
  loose.
- After a day is worked, every standing piece has a path to the ground, every standing member has
  gauges, and no load is over its limit. A percentage is over 100 just when the load is over the
  limit.
- If nothing is loose or overloaded, either now or in tonight's tower, the day drops nothing, adds
  no damages and leaves just that tower.

**The replay**
- The collapse that's kept for the replay is all of that day's steps, in order. It leads from the
  morning's tower to the night's, and each step starts from what the one before left. The only other
  change is that the pieces on order are salvaged, once, and props may be.
- A replay is always of a day on which something fell in this job.
- In a step, what falls is gone, a beam gains just the weight that lands on it, and nothing else
  changes. No other move drops anything.

**Undo, redo and money**
- Undoing a move restores the whole job as it was before it, and a refused move changes nothing.
- In a replay, u restores the whole job as it was just before the day of that collapse was worked,
  however many moves ago that was.
- While you're giving orders, U puts back the next undone move, if there is one, and that move is
  never refused. In a replay, at a question or while you're trying a prop, U leaves the job alone.
- Undoing some moves and redoing as many restores the whole job, whether you went back by u, by
  undoing a collapse or by going back to a morning.
- A new move forgets what could be redone, and no other key in the job does.
- A job can always be rebuilt from its list of moves, with its undo history and who made each move.
- Each fee, prop and day is paid for in full, from what was in the purse before it. What's been
  spent never exceeds the budget plus the salvage, and only working a day earns salvage.

**The campaign**
- No key or timer makes a best result worse, and every save is of the campaign that's being played.
  Starting the game loses no result and no move of the campaign that it loaded, and counts each job
  that's finished in it.
- A job in which nothing fell counts at once. No other job changes a result while it stays open. The
  key that goes to the board, or starts a job again, counts it if it's finished, and otherwise
  changes no result.
- The campaign always holds the open job's moves, and whose they were. No key changes another job's,
  and only u, or y when asked about starting again or going back, takes any move from a job, finished
  or not.

**The foreman**
- When he has a way to finish, he keeps his word. Each of its moves is allowed and drops nothing, and
  the last finishes the job with the profit that he worked out. A quit can't change his way, since it
  depends only on the contract and the job. That it's safe and paid for is checked on every call, by
  playing it before he quotes it.
- A move that f makes is his, and no other new move is. It stays his until it's undone, and is his
  again if it's redone. No key, and no start of the game, records three stars for a job with a move of
  his in it. His help never costs more than that third star.
- F changes no job. When he offers a morning, y restores the whole job as it was at the start of a
  day, f and F change nothing, and any other answer leaves the job alone.

**The keys**
- An arrow never moves the opposite way, going by the spots that the game gives the pieces.

The compiler also checks that neither a move nor the foreman can read a clock, a file or a random
number, and that only one function saves a file.

## What's only tested
`stet test --thorough --scripts` tries these, and nothing proves them.

**What falls**
- The loads, limits and weights are right. The loads are compared with textbook cases, random frames
  are checked for balance at every joint, and a lone post has to read the weight of any tower that's
  put on it.
- The screen shows those loads. On generated jobs of every contract, at 80 by 24, tests read the panel,
  the labels and the colors, say from the screen alone what will fail first, and work the day.
- Every contract has a safe solution within its budget. The tests play the foreman's plan for each.

**The replay**
- The only props that go back to the yard are idle ones.
- Pressing r goes through all of a job's collapses, and the screen shows the right day for each.
- What falls lands on the right beam or flies away, and costs what it should. The injuries that a replay
  names add up to what's charged.

**Undo, redo and money**
- While you're giving orders, u takes back exactly one move. A redo says, picks and replays what it should.
- Reading the help or watching a replay forgets nothing that could be redone, and leaving or starting
  again forgets it all.
- A day earns the right amount of salvage.

**The campaign**
- A job earns the right number of stars, and nothing but a job that has counted is added to the record.
- The campaign reaches the disk, and the next game starts from it, with each job's list of moves.
  Generated jobs go through the file, and a save meets kills, power cuts and bad disks.
- A second game is kept out of the same campaign, and a game saves over no campaign but its own, even
  when files are swapped under it.
- The next version plays a saved job the same way. The saves in src/kept_saves have to go on giving the
  same towers, money, collapses and stars. As the game starts, it also checks that each saved job's
  moves are allowed.

**The foreman**
- He finds a way, and a rich one. He's compared with a search of every move for the last six pieces,
  and with going on with his plan from each of its days.
- F shows his way's profit, and f makes its next move. His quote also holds when his moves are made by
  hand.
- The morning that y goes back to is the one that he names, and the latest from which he has a way.
- He answers within two seconds. test/foreman.py times five slow jobs, including the slowest known.

**The keys**
- Each key gets from the keyboard to the job, and an allowed move is accepted. The keys do nothing with
  Alt, and only q works while the terminal is too small.
- The screen has the pieces at the spots that the arrows go by. The arrows lead from any standing piece
  or prop to any other, and go to something near. That's tried at every stage of generated jobs, and
  reaching every spot is also tried on heaps, rows and clusters.
- The game keeps up with a held key, on every screen and in a job of 27,000 moves. It saves a move while
  slow keys wait behind it.
- The game never panics or hangs.

## The code
| In src/ | What's there |
|-|-|
| statics, strain, collapse | The forces, the gauges that decide what buckles, and the steps of a collapse |
| piece, crew, props, street, ledger | Materials, trades, props, neighbors and money |
| site, job | The rules of a day, undo and redo |
| contract, towers, campaign, save | The contracts with their plans, and the player's progress |
| foreman, search, choices | The foreman's answers, his search for a finish, and what he thinks of trying |
| app, desk, notices, replay, arrows | The state of the interface, what it says, and where the arrows lead |
| view, board_view, desk_view, account_view, questions, help | The screens and their keys |
| scene, panel, layout, palette | Drawing |
| main | The command line, the terminal, and when to save |
| proofs/ | Lemmas about paths to the ground, replayed moves and the foreman's word |
| play/ | Tests that type keys and read the screen, by subject, and the player who does that |

A module's own tests are beside it, and src/sample_jobs.tests makes up jobs for them. The scripts in
test/ run the built game on a real terminal, by way of test/game.py. NOTES.md has the rules that must
always hold, and the smaller ones that this page leaves out.
