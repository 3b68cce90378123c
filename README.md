# After the Ice Storm

An HTTP service where line crews and dispatchers practice restoring power to an invented town. A
trainer supplies the network, and the service hides breaks in it. The team works out where they are
from customers' calls, and patrols, switches and repairs to keep the total of dark minutes low.

    stet build
    tmp/main

It listens on 127.0.0.1:8080 and saves to data/. Set `HOST`, `PORT` and `DATA` to change those, and
`HOSTS` to the names that it's deployed under.

The service is meant for a utility's own network. Anyone who can reach it may join, any member may be
a trainer, and a trainer may seat any member without asking.

A member's name is only a label. It may be an email address, but **addresses aren't checked**, so
someone could join under another person's, as they could under their name.

A running drill follows the machine's clock. If that's set back, the drill's board goes back with it,
though never past the last change.

**A running drill can't be paused while the disk is full.** The pause gets 507, as an order does, and
the drill runs on, so its total keeps growing. Once there's room, a rematch goes back to the minute
that you wanted.

**Upgrading from when a blown fuse counted as isolation.** Old drills open with their minute and
total. The first start plays each running drill up to that moment by the old rule, downtime included,
and saves it, so it needs a disk that it can write to. If a repair is then under way behind only a
blown switch, that drill's blown switches become `open`, and the repair goes on. Otherwise each switch
is as the old version would have shown it. A drill that has already been upgraded stays as it is. The
old version can't open the data afterwards, so take a backup first.

**Upgrading from before the debrief.** Drills from either earlier version open and play on, but they
kept no history. They never get a debrief or a rematch, and both routes answer them with 409
`no_history`. Take a backup first here too, since an earlier version can't open what this one saves.

## A first drill

A trainer may play every role, so one account is enough to try it.

    URL=http://127.0.0.1:8080
    field() { sed "s/.*\"$1\":\"\([^\"]*\)\".*/\1/"; }
    TOKEN=$(curl -s $URL/join --json '{"name": "ann", "password": "a long password"}' | field token)
    ann() { curl -s -H "Authorization: Bearer $TOKEN" "$@"; }

    DRILL=$URL/drills/$(ann $URL/drills --json @towns/frostford.json | field id)
    ann $DRILL/skip --json '{"minutes": 10}'    # let the first calls come in
    ann $DRILL                                  # read the board
    ann $DRILL/jobs --json '{"crew": "Red", "task": "patrol", "target": "Market Square"}'
    ann $DRILL/jobs --json '{"crew": "Red", "task": "open", "target": "N3"}'
    ann -X PUT $DRILL/clock --json '{"seconds_per_minute": 2}'

To bring in a crew leader:

    curl -s $URL/join --json '{"name": "bo", "password": "another long password"}'
    ann -X PUT $DRILL/players/bo --json '{"role": "crew_leader", "crews": ["Red"]}'

## A debrief and a rematch

Say that School Hill had Frostford's only break, and Red patrolled it, opened N5, repaired it and
closed N5. Anyone in the drill can ask where the total came from, at any minute:

    ann $DRILL/debrief

    {"minute": 74, "dark_minutes": 5328, "is_restored": true,
     "curve": [{"minute": 0, "dark_customers": 72}, {"minute": 74, "dark_customers": 0}],
     "sections": [...,
       {"name": "School Hill", "minutes_out": 74, "dark_minutes": 4440, "outages": 1, "longest_outage": 74},
       {"name": "Quarry Road", "minutes_out": 74, "dark_minutes": 888, "outages": 1, "longest_outage": 74},
       ...],
     "breaks": [{"section": "School Hill", "repair_minutes": 30, "found_at": 22, "repaired_at": 65}],
     "crews": [
       {"name": "Red", "traveling": 24, "working": 50, "idle": 0, "refusals": 0, "blown_closes": 0},
       {"name": "Blue", "traveling": 0, "working": 0, "idle": 74, "refusals": 0, "blown_closes": 0}]}

- `curve` has minute 0, and each later minute whose count differs from the one before, once every crew
  that's due has acted.
- `sections` has them all, even those without customers. An outage counts once it has lasted a minute,
  and power that comes and goes within a minute doesn't end it.
- `breaks` has only those that a patrol has found, even for the trainer. `found_at` is the first such
  patrol, and `repaired_at` is left out until the repair ends.
- A crew's time on a job counts even if the job is canceled, refused or still under way. `refusals` and
  `blown_closes` count its reports of `refused` and `blew_fuse`.

The trainer can set the same storm again, or go back to a decision, whether the drill is paused,
running or over. Each of these returns the `id` of a new, paused drill:

    ann $DRILL/rematch --json '{}'
    ann $DRILL/rematch --json '{"from_minute": 35, "title": "Second try", "keep_players": true}'

| Field | Default | What it means |
|-|-|-|
| `from_minute` | 0 | The rematch is the original as it stood in that minute, once the crews that were due had acted, and before that minute's orders and cancellations. It goes up to the drill's present minute |
| `title` | the original's | |
| `keep_players` | false | Seats everyone who's now in the original, in the same role. Otherwise there's only the trainer |

A rematch has the same breaks and repair times, random ones too, and its job numbers go on from that
minute. It's an ordinary drill, which counts toward the trainer's 100 and outlives the original. It can
have rematches of its own, even from before the minute at which it began.

## The game

**The town** has sources, sections of line and the switches that join them, as in
[towns/frostford.json](towns/frostford.json). A switch's `kind` is `manual`, `fuse` or `spare`. With
the spares open and the rest closed, each section must get power by exactly one path, with nothing
overloaded. The service hides `random_breaks` breaks, which take 30 to 90 minutes to repair. A
trainer can also place some: `"breaks": [{"section": "Hospital", "repair_minutes": 45}]`.

**When power reaches a break,** it blows the first fuse on the way back to the source, or else the
switch at the source. Everyone beyond that goes dark. If one such fuse is beyond another, only the
one nearer the source blows, so the other break may be a surprise later.

**A dark section calls** once in each outage, after 600 ÷ its customers minutes, rounded up and at
most 60. The call's `wires_down` counts the breaks on that section and on those that share a switch
with it, open or closed. So a 0 clears them all, and comparing neighbors' counts narrows down the rest.

**A section is isolated** only if every path from it to any source passes through a switch whose
position is `open`. Any open switch counts, however far away it is and whoever opened it, and so does
a spare that was never closed. A `blown` switch carries no power, but it isolates nothing until a
crew has opened it, whether it's a fuse or the switch at a source. So being dark isn't enough.

**The usual order of work** is patrol, open, repair, close. If a break on Frostford's School Hill has
blown N5, patrol School Hill, open N5, repair School Hill and then close N5.

**A crew does its jobs in order.** Each trip takes one minute, plus one for each step in `x` and in
`y`. A switch stands halfway between its two ends.

| Task | Ordered by | Work | Refused on site if |
|-|-|-|-|
| `patrol` a section | a dispatcher | 10 minutes | |
| `open` a switch | the crew's leader | 5 minutes | |
| `close` a switch | the crew's leader | 5 minutes | it would end the isolation of a section that's `held`, feed one by two paths (`parallel`), or `overload` a line or a source |
| `repair` a section | the crew's leader | the break's own time | the section is `not_isolated`, is `held` by another crew, or has `no_break_found` by a patrol |

A crew holds a section while it works on the repair. Meanwhile, a close is refused if the section
would no longer be isolated, even if it would stay dark. So a crew may close a blown fuse while a
section beyond it is held, as long as an open switch stands between them.

A refusal drops that crew's queued switching and repairs. Closing onto a break isn't refused: it
blows a fuse, perhaps a neighbor's.

**The board says when each job should end.** A crew's `current` job and each one in its `queue` have
an `ends_at`, while `until` is only the end of the present trip or piece of work. The crew's `free_at`
is when its last job should end, or the present minute if it has none. Here Red has found School
Hill's 30-minute break at minute 22, and has been given the other three jobs:

    {"name": "Red", "at": {"x": 8, "y": 9},
     "current": {"job": {"id": 2, "task": "open", "target": "N5"},
                 "stage": "traveling", "until": 26, "ends_at": 31},
     "queue": [{"id": 3, "task": "repair", "target": "School Hill", "ends_at": 65},
               {"id": 4, "task": "close", "target": "N5", "ends_at": 74}],
     "free_at": 74}

- The times count on from `until`, with each trip starting at the site of the job before. Every role
  sees the same ones.
- They count as if every job goes ahead, and don't foresee a refusal, a blown fuse or the end of the
  drill. They change when a job is canceled, refused or dropped.
- A repair has a time only while its section's `finding` is `broken`. If it's `unknown`, `clear` or
  `repaired`, that job and all those behind it have no `ends_at`, and the crew has no `free_at`.
- Once the drill is over, both fields are left out everywhere.

**Jobs can run out.** A drill takes 2,000 over its life. All of its players share them, and canceled
jobs count. After that, every order gets 409 `too_many_jobs`, even the trainer's. A rematch counts the
jobs that were ordered before its `from_minute`, so the way out is a rematch from before those orders:
from the minute in which the first of them was given, or an earlier one.

**The drill ends** when every break is repaired and every customer has power. Its score is
`dark_minutes`, and lower is better.

## Routes

| Route | Who | What it does |
|-|-|-|
| `POST /join`, `POST /login` | anyone | Takes `name` and `password`, and returns a bearer `token` |
| `POST /logout`, `DELETE /me` | a member | Ends the session, or deletes the account and the drills that it trains |
| `POST /drills` | a member | Sets up a paused drill, with the caller as its trainer |
| `GET /drills` | a member | Lists their drills. Pass a reply's `next` as `?from=` for more |
| `GET /drills/:id` | a player | The board: who has power, loads, findings, calls, crews and their jobs' times, reports and the total |
| `GET /drills/:id/debrief` | a player | Where the total came from: the curve, and each section, found break and crew |
| `POST /drills/:id/rematch` | the trainer | Sets up a paused drill from any minute of this one, and returns its `id` |
| `GET /drills/:id/players` | a player | Lists the people and their roles |
| `PUT /drills/:id/players/:name` | the trainer | Seats a member, with the `role` `dispatcher`, or `crew_leader` and their `crews` |
| `DELETE /drills/:id/players/:name` | the trainer, or that player | Removes them |
| `POST /drills/:id/jobs` | as above | Queues a `task` on a `target` for a `crew`, and returns the job's `id` |
| `DELETE /drills/:id/jobs/:job` | whoever could order it | Cancels a job that hasn't ended |
| `PUT`, `DELETE /drills/:id/clock` | the trainer | Runs the clock at 1 to 3,600 real `seconds_per_minute`, or pauses it |
| `POST /drills/:id/skip` | the trainer | Plays 1 to 1,440 `minutes` at once |
| `GET /drills/:id/breaks` | the trainer | Shows the breaks that are left |
| `DELETE /drills/:id` | the trainer | Deletes the drill |
| `GET /healthz` | anyone | Says that the server is up |

`:name` is the name that the member joined with, in either letter case. Percent-encode it, as in
`/players/Bo%20%40%20Depot` for `Bo @ Depot`, though an `@` may also be sent as it is.

An error has a code in `error`, a `message`, and often the `field` at fault.

**Repeating a write.** A write to `/drills`, or to any route under it, may have an `Idempotency-Key`
header. If it was carried out, then for 24 hours a repeat gets the first reply and does nothing more,
even after a restart. The same member has to send it, with the same key, method, path and body.

- A write that was refused isn't remembered. Its repeat runs again, and may be carried out.
- After the 24 hours, a repeat counts as a new request.
- A different request with a key that's still remembered gets 409 `key_reused`.
- The account routes don't give the first reply again. Once one has succeeded, a repeated `/join` gets
  409 `taken`, a repeated `/login` gets a new token, and a repeated `/logout` or `DELETE /me` gets 401.

## What's proved, and what's only tested

The proofs hold for every town and every order of events. They're about calls that don't panic, and
they take the library's sign-in and store on trust. "The model" is a plain version of the game that
goes a minute at a time, and is played beside the real one on random towns.

Three things that the rules below rely on are only tested: that a town and an order are read as
they were sent, that a crew works the switch that it was sent to and reports what happened, and that a
saved drill comes back the same after a restart.

**Repairs.** Proved: a section that a crew holds has an open switch, and not just a blown one, on
every path to every source, from the start of the repair to its end. The check on site allows a
repair just when the section is isolated, nobody holds it and a patrol has found its break, and says
`not_isolated` first. A break goes away only when a crew that holds its section finishes the repair.
That a crew gets on with its work is only tested, against the model.

**Switching.** Proved: no line or source ever carries more than its capacity, counting everyone that
it feeds. The check on site never refuses a safe close. If a close would end a held section's
isolation, the check refuses it as `held`, and names such a section. A switch that the storm or a close
opens is marked `blown`, and a switch that a crew opens is not. Which fuse blows, which of several held
sections is named, and which reason any other refused close gives, are only tested, against the model.

**Old drills.** Proved: converting a saved game keeps its minute, total, crews and power, and leaves
each held section isolated. If every held section was already isolated, it changes no switch. That's
about the game as it was last saved, which for a running drill may be earlier than its board showed.
Only tested: that the old files are read and the rest of the drill is carried over, on a folder from
each earlier version. So is that a running drill's last minutes are played as the first version would
have, and that its switches then change only if a repair needs it, against the model and through
crashes during the upgrade.

**The total.** Proved: however far a drill is played, each minute adds exactly the customers who are
dark in it, and no order or cancellation adds or removes any. Given the time, a running drill plays up
to the minute that its clock shows, unless it has ended or is already further on, and a paused one
stays as it is. Only tested: that the routes give it the right time, what happens if the machine's
clock is set back, that a skip moves a running clock too, and that two short skips end just as one
long one does.

**Hidden breaks.** Proved: a section's finding is "unknown" until a crew has finished a patrol of
that very section.

Take two drills that differ only in breaks on unpatrolled sections, both when they were last saved and
now, and that both still have a break. It's proved that a visit, a debrief, an order or a cancellation
gets the same reply or refusal in both, and so does the check on site of a repair or a close. Calls
and blown fuses are the game's clues, so the proof stops where those differ. That they tell no more
than "The game" says is only tested, against the model. The other routes, and what an order leaves
behind for later replies, are only tested, on two servers that differ in one break. Nothing checks how
long a reply takes.

**The board.** Proved: it shows the game's own minute, total and dark customers, each section's
power and finding, each load and capacity, and each switch's position. The rest, such as the map,
calls, crews, holds and reports, and the JSON itself, is only tested, field by field against the model.

**When jobs should end.** Proved: the times give away no hidden break, since they're part of the visit
that "Hidden breaks" covers. Only tested: the times themselves and when they're left out, against the
model, and that a job then ends at each `ends_at` that was shown for it, on random games.

**The debrief.** Proved: it has the game's own minute and total, its sections' `dark_minutes` add up to
exactly that total, and each crew's three times add up to the minute. It lists no break on a section
that hasn't been patrolled. The curve, each section's share and outages, how a crew's time is split,
its counts, that every found break is listed with the right minutes, and the JSON itself, are only
tested, field by field against the model.

**The rematch.** Proved: replaying a drill to a given minute stops at that minute, unless the town is
restored sooner, and making a rematch changes no other drill's seats. From then on it's an ordinary
drill, so the rules above hold as it's played. That it starts from the right place isn't proved. Only
tested, on random games: that it has the same breaks, that it shows just what the original did in that
minute, and so nothing that was found later, and that the same orders and cancellations then give the
same ending. That the route uses the `from_minute` that was asked for, that it leaves the original's
game alone, and whom it seats, are only tested too.

**Roles.** Proved:
- Each role is permitted just what the tables above say of looking, ordering jobs and running a drill.
  The permission check answers 404 to someone who isn't in the drill, and 403 to the wrong role.
- No route orders or cancels a job, skips, sets the pace, lists the hidden breaks or replays a drill
  for a rematch until it has been given that permission, for that crew and task. That it asked about
  the right caller and drill is only tested, and so is that an outsider learns nothing of a drill.
- No route lets anyone but the trainer change an existing drill's players, except by leaving.

That a name seats or removes the member who joined with it, and nobody else, is only tested, on
addresses, other alphabets and each ASCII punctuation mark.

**Checked at every save,** and not proved: only a drill's own people change it, apart from the upgrade
of an old running one; only its trainer runs its clock, deletes it or seats people in it as it's made;
its minute and total never go down; and the limits on drills and people.

**Also only tested:** travel and work times, against the model; the checks on a trainer's town;
requests that arrive together, including that no write takes back what a visit has shown; that a
busy day of the largest drill plays in one request, and has its debrief and rematch; and surviving a
crash.
