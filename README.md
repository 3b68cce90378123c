# After the Ice Storm

This is an HTTP service where line crews and dispatchers practice restoring power to an invented town.
A trainer supplies the network, and the service hides breaks in it. The team works out where they are
from customers' calls, and then patrols, switches and repairs. Each customer without power adds one to
a total for each minute in the dark, and the aim is to keep that total low.

Start with [a first drill](#a-first-drill). After it come the rules of [the game](#the-game),
[the debrief and the rematch](#the-debrief-and-the-rematch), the [routes](#routes),
[what's proved](#whats-proved-and-whats-only-tested), and what to know if you're
[running the server](#running-the-server) for others.

## A first drill

Build the server and start it. It listens on 127.0.0.1:8080, and saves to data/.

    stet build
    tmp/main

Paste the commands below into a second terminal, in order, from the project's folder. First, Ann and
Bo join. Each gets a shell function that sends a request as them.

```sh
URL=http://127.0.0.1:8080
field() { sed "s/.*\"$1\":\"\([^\"]*\)\".*/\1/"; }
ANN=$(curl -s $URL/join --json '{"name": "ann", "password": "a long password"}' | field token)
BO=$(curl -s $URL/join --json '{"name": "bo", "password": "another long password"}' | field token)
ann() { curl -s -w '\n' -H "Authorization: Bearer $ANN" "$@"; }
bo() { curl -s -w '\n' -H "Authorization: Bearer $BO" "$@"; }
```

Ann sets up a drill in the example town, which makes her its trainer, and seats Bo as the leader of
the Red crew. The town's file asks for three random breaks. She places one on School Hill instead, so
that your drill goes just as this one does.

```sh
BREAKS='"breaks": [{"section": "School Hill", "repair_minutes": 30}]'
TOWN=$(sed "s/\"random_breaks\": 3/$BREAKS/" towns/frostford.json)
DRILL=$URL/drills/$(ann $URL/drills --json "$TOWN" | field id)
ann -X PUT $DRILL/players/bo --json '{"role": "crew_leader", "crews": ["Red"]}'
bo $DRILL
```

That last reply is the board. It shows that the fuse N5 is `blown`, and that the 72 customers on
School Hill and Quarry Road have no power, but not where the break is. A trainer may play every role,
so Ann acts as the dispatcher. She sends Red on a patrol, and lets 22 minutes pass.

```sh
ann $DRILL/jobs --json '{"crew": "Red", "task": "patrol", "target": "School Hill"}'
ann $DRILL/skip --json '{"minutes": 22}'
```

Red has now found the break. A blown fuse doesn't make a line safe to work on, so Bo has the crew open
N5, repair School Hill and close N5 again.

```sh
bo $DRILL/jobs --json '{"crew": "Red", "task": "open", "target": "N5"}'
bo $DRILL/jobs --json '{"crew": "Red", "task": "repair", "target": "School Hill"}'
bo $DRILL/jobs --json '{"crew": "Red", "task": "close", "target": "N5"}'
bo $DRILL
```

Under `crews`, the board says when each of those jobs should end:

    {"name": "Red", "at": {"x": 8, "y": 9},
     "current": {"job": {"id": 2, "task": "open", "target": "N5"},
                 "stage": "traveling", "until": 26, "ends_at": 31},
     "queue": [{"id": 3, "task": "repair", "target": "School Hill", "ends_at": 65},
               {"id": 4, "task": "close", "target": "N5", "ends_at": 74}],
     "free_at": 74}

Ann skips an hour, and Bo asks for the debrief, which says where the total came from.

```sh
ann $DRILL/skip --json '{"minutes": 60}'
bo $DRILL/debrief
```

The drill ended at minute 74, when everyone had power again:

    {"minute": 74, "dark_minutes": 5328, "is_restored": true,
     "curve": [{"minute": 0, "dark_customers": 72}, {"minute": 74, "dark_customers": 0}],
     "sections": [...,
       {"name": "School Hill", "minutes_out": 74, "dark_minutes": 4440, "outages": 1, "longest_outage": 74},
       {"name": "Quarry Road", "minutes_out": 74, "dark_minutes": 888, "outages": 1, "longest_outage": 74},
       ...],
     "breaks": [{"section": "School Hill", "repair_minutes": 30, "found_at": 22, "repaired_at": 65}],
     "crews": [
       {"name": "Red", "traveling": 24, "working": 50, "idle": 0, "refusals": 0, "blown_closes": 0},
       {"name": "Blue", "traveling": 0, "working": 0, "idle": 74, "refusals": 0, "blown_closes": 0}]}

To try another plan, Ann sets up a rematch from minute 35, when Red has just begun the repair. This
time she runs the clock, so a minute passes every two seconds.

```sh
AGAIN=$URL/drills/$(ann $DRILL/rematch --json '{"from_minute": 35, "keep_players": true}' | field id)
ann -X PUT $AGAIN/clock --json '{"seconds_per_minute": 2}'
bo $AGAIN
```

## The game

**The town** has sources, sections of line and the switches that join them, as in
[towns/frostford.json](towns/frostford.json). A switch's `kind` is `manual`, `fuse` or `spare`. With
the spares open and the rest closed, each section must get power by exactly one path, with nothing
overloaded. The service hides `random_breaks` breaks, which take 30 to 90 minutes to repair. A
trainer can also place some: `"breaks": [{"section": "Hospital", "repair_minutes": 45}]`.

**Three roles** share a drill. Its trainer sets it up, seats the players and may do any of their jobs.
Dispatchers read the calls and order patrols, and crew leaders order their own crews' switching and
repairs. A drill starts paused, and only its trainer makes minutes pass, by running its clock or by
skipping ahead.

**When power reaches a break,** it blows the first fuse on the way back to the source, or else the
switch at the source. Everyone beyond that goes dark. If one such fuse is beyond another, only the
one nearer the source blows, so the other break may be a surprise later.

**A dark section calls** once in each outage, after 600 ÷ its customers minutes, rounded up and at
most 60. The call's `wires_down` counts the breaks on that section and on those that share a switch
with it, open or closed. So a 0 clears them all, and comparing neighbors' counts narrows down the rest.

**A section is isolated** only if every path from it to any source passes through a switch whose
position is `open`. Any open switch counts, however far away it is and whoever opened it, and so does
a spare that was never closed. A `blown` switch carries no power, but it isolates nothing until a
crew has opened it, whether it's a fuse or the switch at a source. So being dark isn't enough, and the
usual order of work is to patrol, open, repair and close.

**A crew does its jobs in order.** Each trip takes one minute, plus one for each step in `x` and in
`y`. A switch stands halfway between its two ends.

| Task | Ordered by | Work | Refused on site if |
|-|-|-|-|
| `patrol` a section | a dispatcher | 10 minutes | |
| `open` a switch | the crew's leader | 5 minutes | |
| `close` a switch | the crew's leader | 5 minutes | it would end the isolation of a section that's `held`, feed one by two paths (`parallel`), or `overload` a line or a source |
| `repair` a section | the crew's leader | the break's own time | the section is `not_isolated`, is `held` by another crew, or has `no_break_found` by a patrol |

A crew holds a section while it works on the repair. Meanwhile, a close is refused if the section
would no longer be isolated, even if it would stay dark. So a crew may close a blown fuse while a
section beyond it is held, as long as an open switch stands between them.

A refusal drops that crew's queued switching and repairs. Closing onto a break isn't refused: it
blows a fuse, perhaps a neighbor's.

**The board says when each job should end.** A crew's `current` job and each one in its `queue` have
an `ends_at`, while `until` is only the end of the present trip or piece of work. The crew's `free_at`
is when its last job should end, or the present minute if it has none.

- The times count on from `until`, with each trip starting at the site of the job before. Every role
  sees the same ones.
- They count as if every job goes ahead, and don't foresee a refusal, a blown fuse or the end of the
  drill. They change when a job is canceled, refused or dropped.
- A repair has a time only while its section's `finding` is `broken`. If it's `unknown`, `clear` or
  `repaired`, that job and all those behind it have no `ends_at`, and the crew has no `free_at`.
  That's so even if a patrol of the section comes first, since a time would give its break away.
- Once the drill is over, both fields are left out everywhere.

**Jobs can run out.** A drill takes 2,000 over its life. All of its players share them, and canceled
jobs count. After that, every order gets 409 `too_many_jobs`, even the trainer's. A rematch counts the
jobs that were ordered before its `from_minute`, so the way out is a rematch from before those orders:
from the minute in which the first of them was given, or an earlier one.

**The drill ends** when every break is repaired and every customer has power. Its score is
`dark_minutes`, and lower is better.

## The debrief and the rematch

**The debrief** says where the total came from. Anyone in the drill can ask for it, at any minute.

- `curve` has minute 0, and each later minute whose count differs from the one before, once every crew
  that's due has acted.
- `sections` has them all, even those without customers. An outage counts once it has lasted a minute,
  and power that comes and goes within a minute doesn't end it.
- `breaks` has only those that a patrol has found, even for the trainer. `found_at` is the first such
  patrol, and `repaired_at` is left out until the repair ends.
- A crew's time on a job counts even if the job is canceled, refused or still under way. `refusals` and
  `blown_closes` count its reports of `refused` and `blew_fuse`.

**A rematch** sets the same storm again, or goes back to a decision, in a new drill that's paused. The
trainer can ask for one whether the original is paused, running or over. Each field is optional, so
the body may be `{}`.

| Field | Default | What it means |
|-|-|-|
| `from_minute` | 0 | The rematch is the original as it stood in that minute, once the crews that were due had acted, and before that minute's orders and cancellations. It goes up to the drill's present minute |
| `title` | the original's | |
| `keep_players` | false | Seats everyone who's now in the original, in the same role. Otherwise there's only the trainer |

A rematch has the same breaks and repair times, random ones too, and its job numbers go on from that
minute. It's an ordinary drill, which counts toward the trainer's limit of 100 drills and outlives the
original. It can have rematches of its own, even from before the minute at which it began.

## Routes

| Route | Who | What it does |
|-|-|-|
| `POST /join`, `POST /login` | anyone | Takes `name` and `password`, and returns a bearer `token` |
| `POST /logout`, `DELETE /me` | a member | Ends the session, or deletes the account and the drills that it trains |
| `POST /drills` | a member | Sets up a paused drill, with the caller as its trainer |
| `GET /drills` | a member | Lists their drills. Pass a reply's `next` as `?from=` for more |
| `GET /drills/:id` | a player | The board: who has power, loads, findings, calls, crews and their jobs' times, reports and the total |
| `GET /drills/:id/debrief` | a player | Where the total came from: the curve, and each section, found break and crew |
| `POST /drills/:id/rematch` | the trainer | Sets up a paused drill from any minute of this one, and returns its `id` |
| `GET /drills/:id/players` | a player | Lists the people and their roles |
| `PUT /drills/:id/players/:name` | the trainer | Seats a member, with the `role` `dispatcher`, or `crew_leader` and their `crews` |
| `DELETE /drills/:id/players/:name` | the trainer, or that player | Removes them |
| `POST /drills/:id/jobs` | as above | Queues a `task` on a `target` for a `crew`, and returns the job's `id` |
| `DELETE /drills/:id/jobs/:job` | whoever could order it | Cancels a job that hasn't ended |
| `PUT`, `DELETE /drills/:id/clock` | the trainer | Runs the clock at 1 to 3,600 real `seconds_per_minute`, or pauses it |
| `POST /drills/:id/skip` | the trainer | Plays 1 to 1,440 `minutes` at once |
| `GET /drills/:id/breaks` | the trainer | Shows the breaks that are left |
| `DELETE /drills/:id` | the trainer | Deletes the drill |
| `GET /healthz` | anyone | Says that the server is up |

`:name` is the name that the member joined with, in either letter case. Percent-encode it, as in
`/players/Bo%20%40%20Depot` for `Bo @ Depot`, though an `@` may also be sent as it is.

An error has a code in `error`, a `message`, and often the `field` at fault.

**Repeating a write.** A write to `/drills`, or to any route under it, may have an `Idempotency-Key`
header. If it was carried out, then for 24 hours a repeat gets the first reply and does nothing more,
even after a restart. The same member has to send it, with the same key, method, path and body.

- A write that was refused isn't remembered. Its repeat runs again, and may be carried out.
- After the 24 hours, a repeat counts as a new request.
- A different request with a key that's still remembered gets 409 `key_reused`.
- The account routes don't give the first reply again. Once one has succeeded, a repeated `/join` gets
  409 `taken`, a repeated `/login` gets a new token, and a repeated `/logout` or `DELETE /me` gets 401.

## What's proved, and what's only tested

Each rule below is checked in one of three ways.

- **Proved** means that it holds for every town and every order of events. The proofs are about calls
  that don't panic, and they take the library's sign-in and store on trust.
- **At each save** means that the server checks every change, and saves none that breaks the rule.
- **Tested** means that it's only tried on examples. "The model", in src/model.tests, is a plain version
  of the game that goes a minute at a time, and is played beside the real one on random towns.

`stet prove --thorough` checks the proofs, and `stet test --thorough --scripts` runs the tests. The
last column names the function or type that has the claim, or a file. Files are in src/, apart from
those under test/.

### What the other rules rely on

| Rule | How | Where |
|-|-|-|
| A town and an order are read as they were sent, and a town that can't be played is refused | Tested | scenario.tests, scenes/jobs.tests |
| A crew gets on with its jobs, in the travel and work times above. It works the switch that it was sent to, and reports what happened | Tested against the model | game.tests |
| A saved drill comes back the same after a restart or a crash | Tested | scenes/jobs.tests, scenes/drills.tests |
| One step of that, turning a game into the record that's stored and back, changes nothing | Proved | `a_stored_game_reads_back` |

### Repairs and switching

| Rule | How | Where |
|-|-|-|
| From the start of a repair to its end, its section is dark, and has an open switch, not just a blown one, on every path to every source | Proved | `Game` |
| The check on site allows a repair just when the section is isolated, nobody holds it and a patrol has found its break. It says `not_isolated` before any other reason | Proved | `Game.permit_repair` |
| A break goes away only when a crew that holds its section finishes the repair | Proved | `Game.act_if_due` |
| No line or source ever carries more than its capacity, counting everyone that it feeds | Proved | `Circuit` |
| The check on site refuses a close that would end a held section's isolation. It says `held` before any other reason, and names such a section | Proved | `Grid.close` |
| That check never refuses a safe close | Proved | `Grid.close` |
| A switch that the storm or a close opens is marked `blown`, and one that a crew opens is not | Proved | `Grid.new`, `Grid.close`, `Grid.open` |
| The right fuse blows, the right one of several held sections is named, and any other refused close gives the right reason | Tested against the model | game.tests |

### The total and the clock

| Rule | How | Where |
|-|-|-|
| However far a drill is played, each minute adds exactly the customers who are dark in it | Proved | `Game.advance_to` |
| Giving an order or a cancellation leaves the total as it is | Proved | `Game` |
| Given the time, a running drill plays up to the minute that its clock shows, unless it has ended or is already further on. A paused one stays as it is | Proved | `Drill.catch_up` |
| A drill's saved minute and total never go down | At each save | state_rules.stet |
| The routes give a drill the right time, and it follows a machine's clock that's set back | Tested | scenes/clock.tests |
| A skip moves a running clock too, and two short skips end just as one long one does | Tested | drill.tests, game.tests |

### Hidden breaks

Two drills *look alike* if they both still have a break, and differ only in breaks on unpatrolled
sections, both when they were last saved and now. Calls and blown fuses are the game's clues, so the
proofs stop where those differ.

| Rule | How | Where |
|-|-|-|
| A section's finding is `unknown` until a crew has finished a patrol of that very section | Proved | `Grid.finding`, `Game.act_if_due` |
| In drills that look alike, a visit, a debrief, an order or a cancellation gets the same reply or refusal. That includes the times shown for jobs | Proved | secrecy.stet |
| In drills that look alike, the check on site of a repair or a close gives the same answer | Proved | `Game.permit_repair`, `isolation_hides_breaks`, `refused_close_hides_breaks` |
| A debrief lists no break on a section that hasn't been patrolled | Proved | `debrief_of` |
| Calls and blown fuses tell no more than "The game" says | Tested against the model | game.tests |
| The other routes give no break away, and nor does what an order leaves behind for later replies | Tested on two servers that differ in one break | scenes/secrecy.tests |

Nothing checks whether the time that a reply takes gives a break away.

### The board and the debrief

| Rule | How | Where |
|-|-|-|
| The board has the game's own minute, total and dark customers, each section's power and finding, each load and capacity, and each switch's position | Proved | `Board.new` |
| The rest of the board is right, such as the map, calls, crews, holds and reports, and so is its JSON | Tested against the model | board.tests |
| `ends_at` and `free_at` are right, and are left out when they should be | Tested against the model | board.tests |
| A job ends at each `ends_at` that was shown for it, unless something stops it | Tested on random games | board.tests |
| The debrief has the game's own minute and total, and its sections' `dark_minutes` add up to exactly that total. Each crew's three times add up to the minute | Proved | `debrief_of` |
| The curve, each section's share and outages, and each crew's times and counts are right. Every found break is listed with the right minutes, and the JSON is right | Tested against the model | debrief.tests |

### The rematch

A rematch is an ordinary drill, so the other rules hold as it's played. That it starts from the right
place isn't proved.

| Rule | How | Where |
|-|-|-|
| Replaying a drill to a given minute stops at that minute, unless the town is restored sooner | Proved | `Game.rewound_to` |
| Making a rematch changes no other drill's seats | Proved | `State.add_rematch` |
| It has the same breaks, and shows just what the original did in that minute, so nothing that was found later | Tested on random games | game.tests |
| The same orders and cancellations then give the same ending | Tested on random games | game.tests |
| The route uses the `from_minute` that was asked for, leaves the original's game alone and seats the right people | Tested | scenes/rematch.tests |

### Roles

| Rule | How | Where |
|-|-|-|
| Each role is permitted just what "The game" and "Routes" say of looking, ordering jobs and running a drill | Proved | `Role.may` |
| The permission check answers 404 to someone who isn't in the drill, and 403 to the wrong role | Proved | `State.permit` |
| No route orders or cancels a job, skips, sets the pace, lists the hidden breaks or replays a drill for a rematch until it has been given that permission, for that crew and task | Proved | main.stet |
| A route asks for that permission about the right caller and drill, and an outsider learns nothing of a drill | Tested | main.tests |
| No route lets anyone but the trainer change an existing drill's players, except by leaving | Proved | state_rules.stet |
| Only a drill's own people change it, apart from the upgrade of an old running one | At each save | state_rules.stet |
| Only its trainer runs a drill's clock, deletes it or seats people in it as it's made | At each save | state_rules.stet |
| A trainer has at most 100 drills, and a drill has at most 100 people | At each save | state_rules.stet |
| A name seats or removes the member who joined with it, and nobody else | Tested on addresses, other alphabets and each ASCII punctuation mark | scenes/players.tests |

### The server and old drills

| Rule | How | Where |
|-|-|-|
| Requests that arrive together all count, and no write takes back what a visit has shown | Tested | scenes/turns.tests |
| A repeated write that was carried out gets the first reply, for 24 hours | Tested | scenes/drills.tests |
| A busy day of the largest drill plays in one request, and has its debrief and rematch | Tested | test/run.stet, test/run_star.stet |
| Canceled jobs count toward the 2,000, and a rematch from before them can take more | Tested | test/job_limit.stet |
| Converting a game from the [first version](#upgrading) keeps its minute, total, crews and power, and leaves each held section isolated. If they all were already, it changes no switch. This is about the game as it was last saved, which may be earlier than a running drill's board showed | Proved | `SavedGame.upgraded` |
| A running drill's last minutes are played as the first version would have played them, and its switches then change only if a repair needs it | Tested against the model, and through crashes | game.tests, scenes/upgrade.tests |
| Old data is read, and the rest of a drill is carried over | Tested on folders from the first three versions, and on rows laid out as the fourth saved them | scenes/upgrade.tests, game.tests |

## Running the server

Set `HOST` and `PORT` to change where the server listens, `DATA` to change where it saves, and `HOSTS`
to the names that it's deployed under.

**The service is meant for a utility's own network.** Anyone who can reach it may join, any member may
be a trainer, and a trainer may seat any member without asking.

**Addresses aren't checked.** A member's name is only a label. It may be an email address, but someone
could join under another person's, as they could under their name.

**A running drill follows the machine's clock.** If that's set back, the drill's board and its debrief
go back with it, though never past the last change.

**A running drill can't be paused while the disk is full.** The pause gets 507, as an order does, and
the drill runs on, so its total keeps growing. Once there's room, a rematch goes back to the minute
that you wanted.

### Upgrading

Today's version opens the data of every earlier one. **Take a backup first,** since no earlier version
can open the data afterwards. The code and the tests know the versions by these names:

| Version | Last commit | What was new in it | Today's name for its saved drills |
|-|-|-|-|
| The first | a1e43c4 | It was the original game, in which a blown switch counted as isolation | `DrillV1` |
| The second | 220dae9 | Only an open switch isolated a section | `DrillV2` |
| The third | a20323a | A new drill kept its history and its storm, for the debrief and the rematch. The board later gained the jobs' times | `DrillV2` |
| The fourth | 9ff7d05 | An upgrade opened blown switches only for a repair that was still under way, and a name with an `@` could be seated | `DrillV2` |
| Today's | | It plays as the fourth does, and saves a drill in a new layout | `Drill` |

**Drills that began on the first or the second version** open and play on, but they kept no history.
They never get a debrief or a rematch, and both routes answer them with 409 `no_history`.

**Drills that the first version saved** open with their minute and total. The first start plays each
running one up to that moment by the old rule of isolation, downtime included, and saves it, so it
needs a disk that it can write to. If a repair is then under way behind only a blown switch, in a paused
drill or a running one, that drill's blown switches become `open`, and the repair goes on. Otherwise
each switch is as the first version would have shown it. A drill that has already been upgraded stays
as it is.
