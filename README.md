# Who Loses Water Notices

A broker that works out from a building's pipes and valves which tenants should hear about a shutoff, and when their supply returns. Staff load each building's plan, plumbers publish the valves that they turn, and tenants' devices subscribe by apartment. It speaks lines of text over TCP, and keeps its data on disk.

## Running it

    stet build
    export STAFF_TOKENS=office:demo-token-for-the-office
    export PLUMBER_TOKENS=ann:demo-token-for-ann,bo:demo-token-for-bo
    tmp/main --listen 127.0.0.1:7400 --data data

In real use, make each token from 16 random bytes. The broker has no TLS, so keep it on a trusted network or behind a tunnel.

Then, in bash, load the sample building and listen as apartment 2E:

    exec 3<> /dev/tcp/127.0.0.1/7400
    { echo AUTH demo-token-for-the-office; echo LOAD elm; cat demo/elm.plan; echo END; } >&3
    echo SUBSCRIBE elm 2E >&3
    cat <&3

Elm Court's ring main feeds its east riser from either end. Here a plumber is on another connection, and `>` marks what she sends:

    > AUTH demo-token-for-ann
    OK 0
    > CLOSE elm leak east-foot until=2040-05-01T15:00:00Z
    OK 0
    > PREVIEW CLOSE elm rust tie
    OK 2
    TELL 1E cold off 2040-05-01T15:00:00Z
    TELL 2E cold off 2040-05-01T15:00:00Z
    > CLOSE elm rust tie top-floor until=2040-05-01T17:00:00Z
    OK 2
    TELL 1E cold off 2040-05-01T15:00:00Z
    TELL 2E cold off 2040-05-01T17:00:00Z
    > FINISH elm leak
    OK 1
    TELL 1E cold back
    > FINISH elm rust
    OK 1
    TELL 2E cold back

Through all of that, 2E hears just this:

    NOTICE elm 2E cold off 2040-05-01T17:00:00Z
    NOTICE elm 2E cold back

## The protocol

A request is one line of words. Its reply is `OK n` followed by n lines, or one line that begins with `ERR`. Names are 1 to 64 letters, digits, `-`, `_` or `.`, and case matters. Times are RFC 3339, and are sent back in UTC.

| Request | Who | What it does |
|-|-|-|
| `SUBSCRIBE building apartment` | anyone | Replies with a `NOTICE` for how each supply stands, and sends another whenever one changes |
| `PING` | anyone | Nothing |
| `AUTH token` | anyone | Signs in |
| `LOAD building`, a plan's lines, `END` | staff | Adds a building, or replaces its plan |
| `CLOSE building repair valve… [until=time]` | plumbers, staff | Shuts valves for a repair, which begins if its name is new |
| `OPEN building repair valve…` | the repair's plumber, staff | Lets some of its valves go |
| `EXPECT building repair time` | the same | Changes when it should end. The time may be `unknown` |
| `FINISH building repair` | the same | Ends it, and lets all of its valves go |
| `PREVIEW` and any of those five | as for that request | Gives the same reply, and changes nothing |
| `REPAIRS building` | plumbers, staff | Lists `REPAIR name plumber time valve…` |

A change's reply has a line `TELL apartment side news` for each notice that it causes. A valve is shut while any repair holds it, so if one that was let go is still needed, the reply begins with `KEEP-SHUT valve repair plumber`. Preview an `OPEN` or a `FINISH` to learn that before you turn anything.

A device gets `NOTICE building apartment side news` between replies, and never inside one. The side is `cold` or `hot`.

| News | Meaning |
|-|-|
| `on` | It has water. This is sent on subscribing, or when a plan adds the supply |
| `off time` | It has no water, and should be back at that time, which may be `unknown` |
| `still-off time` | That time has changed |
| `back` | The water has returned |
| `removed` | The building's plan no longer has this supply |

src/refusal.stet lists the errors, as in `ERR no-valve tap`, and a refused request changes nothing. If the disk fails, the reply is `ERR not-saved` or `ERR maybe-saved`. After the second, or no reply, check with `REPAIRS` or send the change again. The broker closes the connection after `ERR unknown-command`, `bad-token`, `too-many tries` and `denied`, and after `BYE` and a reason. A device should then connect and subscribe again.

### Plans

demo/elm.plan is an example. `#` begins a comment.

| Line | Meaning |
|-|-|
| `COLD point…`, `HOT point…` | Declares places where pipes meet or end, before they're used |
| `MAIN point` | Water enters at this cold point. There may be several |
| `PIPE point point` | Water runs either way. Both points are cold, or both are hot |
| `VALVE name point point` | A pipe that can be shut |
| `HEATER name cold-point hot-point` | Water runs only from cold to hot |
| `APARTMENT name cold-point [hot-point]` | Where an apartment draws its water |

### Limits

A line has up to 4,096 bytes, and a connection up to 64 subscriptions. There may be 10,000 buildings, each with 20,000 points, 20,000 pipes, valves and heaters, 5,000 apartments, and 100 repairs of 200 valves. In a building at all of those limits, a change takes about 0.4 s, and other clients wait for it.

## What's proved

- After every change, an apartment's cold or hot water is saved as on exactly when it has a route from a main that passes no shut valve. No `TELL` says that it's off where there's such a route, or that it's back where there's none.
- A hot circuit has no route when none of its heaters has cold supply.
- If one repair's valves are enough to cut an apartment off, it has no route while that repair lasts, whatever the others do.
- The time in a notice is the first expected end of a repair that leaves the apartment a route, and is `unknown` only if there's no such end.
- Comparing supplies before and after gives a notice for each one that changed, and for no other.
- Acting on one repair never alters another, and a plumber can't act on another's repair. An overrun opens no valve.
- A preview saves nothing.

These rest on what Stet's libraries say of the store. The rest is only tested: reading and checking plans, reading requests and making the change that each asks for, writing replies, sign-in and that only staff can load, that each device gets its own apartment's notices, that a preview's reply matches the real one, noticing overruns, and that a confirmed change survives a crash or a bad disk. src/state.tests also compares what devices hear with a slow model, and test/largest.py runs the largest building through the built program.

## The code

- **network** is a building's plumbing, and **plan** reads it.
- **building** has the repairs, and who may do what to them.
- **supply** traces water, **outlook** works out each tap's supply and return time, and **notices** turns a difference into news.
- **state** is what's saved, **subscriptions** is what one device has heard, and **overruns** withdraws times that have passed.
- **talk** handles a connection, **protocol** has its words, and **roster** has the tokens.
