# After the Ice Storm

An HTTP service where line crews and dispatchers practice restoring power to an invented town. A
trainer supplies the network, and the service hides breaks in it. The team works out where they are
from customers' calls, and patrols, switches and repairs to keep the total of dark minutes low.

    stet build
    tmp/main

It listens on 127.0.0.1:8080 and saves to data/. Set `HOST`, `PORT` and `DATA` to change those, and
`HOSTS` to the names that it's deployed under.

## A first drill

A trainer may play every role, so one account is enough to try it.

    URL=http://127.0.0.1:8080
    field() { sed "s/.*\"$1\":\"\([^\"]*\)\".*/\1/"; }
    TOKEN=$(curl -s $URL/join --json '{"name": "ann", "password": "a long password"}' | field token)
    ann() { curl -s -H "Authorization: Bearer $TOKEN" "$@"; }

    DRILL=$URL/drills/$(ann $URL/drills --json @towns/frostford.json | field id)
    ann $DRILL/skip --json '{"minutes": 10}'    # let the first calls come in
    ann $DRILL                                  # read the board
    ann $DRILL/jobs --json '{"crew": "Red", "task": "patrol", "target": "Market Square"}'
    ann $DRILL/jobs --json '{"crew": "Red", "task": "open", "target": "N3"}'
    ann -X PUT $DRILL/clock --json '{"seconds_per_minute": 2}'

To bring in a crew leader:

    curl -s $URL/join --json '{"name": "bo", "password": "another long password"}'
    ann -X PUT $DRILL/players/bo --json '{"role": "crew_leader", "crews": ["Red"]}'

## The game

**The town** has sources, sections of line and the switches that join them, as in
[towns/frostford.json](towns/frostford.json). A switch's `kind` is `manual`, `fuse` or `spare`. With
the spares open and the rest closed, each section must get power by exactly one path, with nothing
overloaded. The service hides `random_breaks` breaks, which take 30 to 90 minutes to repair. A
trainer can also place some: `"breaks": [{"section": "Hospital", "repair_minutes": 45}]`.

**When power reaches a break,** it blows the first fuse on the way back to the source, or else the
switch at the source. Everyone beyond that goes dark. If one such fuse is beyond another, only the
one nearer the source blows, so the other break may be a surprise later.

**A dark section calls** once in each outage, after 600 ÷ its customers minutes, rounded up and at
most 60. The call's `wires_down` counts the breaks on that section and on those that share a switch
with it, open or closed. So a 0 clears them all, and comparing neighbors' counts narrows down the rest.

**A crew does its jobs in order.** Each trip takes one minute, plus one for each step in `x` and in
`y`. A switch stands halfway between its two ends.

| Task | Ordered by | Work | Refused on site if |
|-|-|-|-|
| `patrol` a section | a dispatcher | 10 minutes | |
| `open` a switch | the crew's leader | 5 minutes | |
| `close` a switch | the crew's leader | 5 minutes | it would switch on a section that's `held`, feed one by two paths (`parallel`), or `overload` a line or a source |
| `repair` a section | the crew's leader | the break's own time | the section is `not_isolated`, is `held` by another crew, or has `no_break_found` by a patrol |

A crew holds a section while it works on the repair. A refusal drops that crew's queued switching
and repairs. Closing onto a break isn't refused: it blows a fuse, perhaps a neighbor's.

**The drill ends** when every break is repaired and every customer has power. Its score is
`dark_minutes`, and lower is better.

## Routes

| Route | Who | What it does |
|-|-|-|
| `POST /join`, `POST /login` | anyone | Takes `name` and `password`, and returns a bearer `token` |
| `POST /logout`, `DELETE /me` | a member | Ends the session, or deletes the account and the drills that it trains |
| `POST /drills` | a member | Sets up a paused drill, with the caller as its trainer |
| `GET /drills` | a member | Lists their drills. Pass a reply's `next` as `?from=` for more |
| `GET /drills/:id` | a player | The board: who has power, loads, findings, calls, crews, reports and the total |
| `GET /drills/:id/players` | a player | Lists the people and their roles |
| `PUT /drills/:id/players/:name` | the trainer | Seats a member, with the `role` `dispatcher`, or `crew_leader` and their `crews` |
| `DELETE /drills/:id/players/:name` | the trainer, or that player | Removes them |
| `POST /drills/:id/jobs` | as above | Queues a `task` on a `target` for a `crew`, and returns the job's `id` |
| `DELETE /drills/:id/jobs/:job` | whoever could order it | Cancels a job that hasn't ended |
| `PUT`, `DELETE /drills/:id/clock` | the trainer | Runs the clock at 1 to 3,600 real `seconds_per_minute`, or pauses it |
| `POST /drills/:id/skip` | the trainer | Plays 1 to 1,440 `minutes` at once |
| `GET /drills/:id/breaks` | the trainer | Shows the breaks that are left |
| `DELETE /drills/:id` | the trainer | Deletes the drill |
| `GET /healthz` | anyone | Says that the server is up |

An error has a code in `error`, a `message`, and often the `field` at fault. A write that repeats an
`Idempotency-Key` header gets the first reply.

## What's proved, and what's only tested

Proved, for every town and every order of events:
- A section that a crew holds has no path of closed switches to any source, from the start of the
  repair to its end.
- No line or source ever carries more than its capacity, counting everyone that it feeds.
- Each stretch of time that's played adds exactly its minutes times the dark customers to the total,
  and no order or crew's action adds or removes any. Splitting time into the right stretches, and
  turning the real clock into minutes, are only tested.
- A section's finding is "unknown" until it's been patrolled. That the rest of the board gives no
  break away is only tested.
- Permission to run a drill is given only to its trainer, and permission to order a crew's switching
  and repairs only to its leaders and the trainer. That each route asks for the right permission is
  only tested.

Checked at every save: only a drill's own people change it, only its trainer chooses the players,
and its minute and total never go down.

Only tested: that safe jobs aren't refused, which fuse blows, and travel and work times, all against
a minute-by-minute model on random towns; customers' calls; the checks on a trainer's town; and
surviving a crash.
