# Who Loses Water Notices

Tenants ignore notices about the water when most of them concern somebody else's apartment. This broker tells just the tenants whom a shutoff really cuts off, and tells them again when their water is back.

A housing association's staff load each building's *plan* of pipes, valves and water heaters. Tenants' devices subscribe by apartment. Plumbers publish the valves that they shut for each *repair*, and the broker traces the cold and hot supply to see who is affected. A plumber can also preview who would be told, or make a *booking* so that tenants are warned ahead. The broker speaks lines of text over TCP, and keeps its data on disk.

## Running it

Build the broker and start it, with a token for the office and one for a plumber called Ann. It's ready when it prints `listening on 127.0.0.1:7400`.

```bash
stet build
export STAFF_TOKENS=office:demo-token-for-the-office
export PLUMBER_TOKENS=ann:demo-token-for-ann
STET_MEMORY=512M tmp/main --listen 127.0.0.1:7400 --data data
```

Run the rest in a second terminal, in bash, from the same folder. First open a connection each for the office, a tenant and Ann. `show` prints what has arrived on one of them.

```bash
office=3 tenant=4 ann=5
exec 3<>/dev/tcp/127.0.0.1/7400 4<>/dev/tcp/127.0.0.1/7400 5<>/dev/tcp/127.0.0.1/7400
show() { while read -r -t 1 line; do echo "$line"; done <&"$1"; }
```

The office signs in and loads the sample building, Elm Court. Here the comments are what's printed.

```bash
echo AUTH demo-token-for-the-office >&$office
{ echo LOAD elm; cat demo/elm.plan; echo END; } >&$office
show $office
# OK 0
# OK 7
# TELL lodge cold on
# TELL 1W cold on
# TELL 1W hot on
# TELL 1E cold on
# TELL 1E hot on
# TELL 2E cold on
# TELL 2E hot on
```

The tenant of apartment 2E subscribes, and learns that she has water.

```bash
echo SUBSCRIBE elm 2E >&$tenant
show $tenant
# OK 2
# NOTICE elm 2E cold on
# NOTICE elm 2E hot on
```

Ann signs in, and previews a repair that she calls leak. Shutting the valve east-foot would cut nobody off, since the ring main also feeds the east side through the valve tie.

```bash
echo AUTH demo-token-for-ann >&$ann
echo PREVIEW CLOSE elm leak east-foot >&$ann
show $ann
# OK 0
# OK 0
```

She has to shut both. Her reply says who is told, and the tenant hears that her water is off and when it should be back.

```bash
echo CLOSE elm leak east-foot tie until=2040-05-01T15:00:00Z >&$ann
show $ann
# OK 2
# TELL 1E cold off 2040-05-01T15:00:00Z
# TELL 2E cold off 2040-05-01T15:00:00Z
show $tenant
# NOTICE elm 2E cold off 2040-05-01T15:00:00Z
```

Ann finishes, and the tenant hears that her water is back.

```bash
echo FINISH elm leak >&$ann
show $tenant
# NOTICE elm 2E cold back
```

Press Ctrl-C in the first terminal to stop the broker.

### In real use

- `STAFF_TOKENS` and `PLUMBER_TOKENS` each hold `name:token` pairs, with commas between them. Make each token from 16 random bytes, written as one word. Anyone who has one is called a *worker*.
- The broker has no TLS, and anyone who can reach its port may subscribe to any apartment. Keep it on a trusted network or behind a tunnel.
- Give it enough memory, as [Limits](#limits) explains.
- **Saved data that has been cut short opens without its last changes, and only the log says so.** Read the log after you copy or restore the data folder.

## The protocol

A request is one line of words. Its reply is `OK n` followed by n lines, or one line that begins with `ERR`. Names are 1 to 64 letters, digits, `-`, `_` or `.`, and case matters. Times are RFC 3339, and are sent back in UTC.

| Request | Who | What it does |
|-|-|-|
| `SUBSCRIBE building apartment` | anyone | Replies with a `NOTICE` for how each supply stands and one for its warnings, if it has any. Sends another whenever either changes |
| `PING` | anyone | Nothing |
| `AUTH token` | anyone | Signs in |
| `LOAD building`, a plan's lines, `END` | staff | Adds a building, or replaces its plan |
| `CLOSE building repair valve… [until=time]` | plumbers, staff | Shuts valves for a repair, which begins if its name is new. With the name of the sender's own booking, it starts that |
| `OPEN building repair valve…` | the repair's plumber, staff | Lets some of its valves go |
| `EXPECT building repair time` | the same | Changes when it should end. The time may be `unknown` |
| `FINISH building repair` | the same | Ends it, and lets all of its valves go |
| `BOOK building name valve… from=time until=time` | plumbers, staff | Books a shutoff, which shuts nothing. Its maker can book that name again, to replace it whole |
| `START building name` | the booking's maker | Says that its valves are being shut now, even if early or late. It becomes a repair with its name, plumber, valves and `until` |
| `CANCEL building name` | the booking's maker, staff | Drops it |
| `PREVIEW` and any of those eight | as for that request | Gives the same reply, and changes nothing |
| `REPAIRS building` | plumbers, staff | Lists `REPAIR name plumber time valve…` |
| `BOOKINGS building` | plumbers, staff | Lists `BOOKING name plumber from until valve…`, by `from` and then by name |

A change's reply has a line `TELL apartment side news` for each notice that it causes. A valve is shut while any repair holds it, so if one that was let go is still needed, the reply begins with `KEEP-SHUT valve repair plumber`. Preview an `OPEN` or a `FINISH` to learn that before you turn anything. A booking never causes a `KEEP-SHUT`, and can't share a name with a repair.

**If the reply to an `OPEN` or a `FINISH` is lost, list `REPAIRS` before you turn anything.** Sending it again gives no `KEEP-SHUT` lines.

A `CLOSE` or `BOOK` whose name is new, and is that of one of the building's valves, gets `ERR duplicate name` unless it also lists that valve. So `CLOSE elm tie east-foot`, whose name was forgotten, is refused. A repair or booking that already has a valve's name works like any other, and only has that valve if it's listed.

A `CLOSE` that starts a booking, early or late, turns it into a repair in one change. The repair holds just the valves that the `CLOSE` names, booked or not, so name all that you've shut. It has the booking's `until` unless the `CLOSE` gives one.

A device gets `NOTICE building apartment side news` between replies, and never inside one. The side is `cold` or `hot`.

| News | Meaning |
|-|-|
| `on` | It has water. This is sent on subscribing, or when a plan adds the supply |
| `off time` | It has no water, and should be back at that time, which may be `unknown` |
| `still-off time` | That time has changed |
| `back` | The water has returned |
| `removed` | The building's plan no longer has this supply, so forget its warnings too |
| `planned start/end…`, `planned none` | Its earliest three warnings, which replace the last such list. This comes after any other notice for the supply. On subscribing, or when a plan adds the supply, it's left out if there are none |

### Warnings

Picture each repair's valves shut until its time, or for ever if that's unknown, and each booking's shut from its `from` up to its `until`. A *spell* is an unbroken stretch in which a supply would then have no route. So two bookings, or a booking and a repair, may make a spell that neither makes alone. Here `>` marks what a plumber sends:

    > BOOK elm leak east-foot from=2040-05-01T09:00:00Z until=2040-05-01T12:00:00Z
    OK 0
    > BOOK elm rust tie from=2040-05-01T11:00:00Z until=2040-05-01T14:00:00Z
    OK 2
    TELL 1E cold planned 2040-05-01T11:00:00Z/2040-05-01T12:00:00Z
    TELL 2E cold planned 2040-05-01T11:00:00Z/2040-05-01T12:00:00Z

If a supply is off, its first spell is the present one, and the time in `off` and `still-off` is that spell's end. Its other spells are its *warnings*. But if the present spell has no end, its warnings are the spells that the bookings alone would give it.

### Plans

demo/elm.plan is an example. A `#` at the start of a word begins a comment.

| Line | Meaning |
|-|-|
| `COLD point…`, `HOT point…` | Declares places where pipes meet or end, before they're used |
| `MAIN point` | Water enters at this cold point. There may be several |
| `PIPE point point` | Water runs either way. Both points are cold, or both are hot |
| `VALVE name point point` | A pipe that can be shut |
| `HEATER name cold-point hot-point` | Water runs only from cold to hot |
| `APARTMENT name cold-point [hot-point]` | Where an apartment draws its water |

### Errors

A request that gets an error has changed nothing, unless the error is `ERR maybe-saved`.

| After `ERR` | Meaning |
|-|-|
| `syntax` | The line doesn't have the words that it should |
| `bad-name` | A name is empty or too long, or has a character that isn't allowed |
| `bad-time` | A time can't be read, or a booking's `until` isn't after its `from` |
| `past-time` | A time that was given has passed. Or the booking that's being started has reached its `until`, and no new one was given |
| `duplicate name` | A `BOOK` has a repair's name, or new work has the name of a valve that it doesn't list |
| `no-building name` | No such building has been loaded |
| `no-apartment name` | A `SUBSCRIBE` names an apartment, or a building, that isn't there |
| `no-repair name`, `no-booking name`, `no-valve name` | The building has no such repair, booking or valve |
| `not-held valve` | An `OPEN` names a valve that its repair doesn't hold |
| `not-yours plumber` | The repair or the booking is that worker's. Staff get this too, for a `CLOSE`, a `BOOK` or a `START` |
| `too-many what` | It would pass the [limit](#sizes) on `buildings`, `repairs`, `bookings`, `valves` or `subscriptions`. Starting a booking adds a repair |
| `not-saved` | The disk has failed or is full, the broker is stopping, or [memory is short](#changes-that-are-refused-for-memory). The log says which |
| `maybe-saved` | The broker can't tell whether the change was saved |

**After `ERR maybe-saved`, or no reply, send the change again until it's accepted or refused.** Don't go by `REPAIRS` or `BOOKINGS` until then, since they leave out a change that's still being saved.

A plan is refused whole, with one reply after its `END`. If a line is wrong, the reply ends with the number of the first such line, counting from the one after `LOAD`, as in `ERR no-point attic line 3`.

| After `ERR` | Meaning |
|-|-|
| `syntax line n`, `bad-name line n` | As above |
| `duplicate name line n` | The name is already in use, or the line joins a point to itself |
| `no-point name line n` | The point hasn't been declared |
| `wrong-side name line n` | The point is hot where a cold one belongs, or the reverse |
| `too-many what line n` | The plan has too many `points`, `links` or `apartments` |
| `no-apartments` | The plan has no apartment |
| `unconnected point` | The point would be dry with every valve open |
| `valve-held valve` | The plan leaves out a valve that a repair holds, or that's booked |

### When a connection ends

The broker closes the connection after each of these lines.

| Line | Meaning |
|-|-|
| `ERR unknown-command` | The line isn't a request. Nor is a blank line, which only a plan may have |
| `ERR bad-token` | Nobody has that token |
| `ERR too-many tries` | Too many wrong tokens have come from this address |
| `ERR denied` | The client hasn't signed in, or only staff may do that |
| `BYE full` | There's no [place or connection](#connections) for this client |
| `BYE too-long` | A line was too long |
| `BYE idle` | The client was silent for a minute in the middle of a request, or for ten minutes with no subscription |
| `BYE stopping` | The broker is shutting down |

A device should then wait 30 to 60 seconds, chosen at random, before it connects and subscribes again. It should do the same if its connection drops.

## Limits

### How much memory to give it

Set the broker's memory with the environment variable `STET_MEMORY`, as in `STET_MEMORY=512M` or `STET_MEMORY=2G`. Otherwise it goes by its container's limit, or by the whole machine's memory. Below, *memory* means that amount.

**Give it at least 512 MB,** and more if any of these needs it.

| For | Give it |
|-|-|
| Plans, which are all kept in memory | More than twice what they take. A plan with 1,000 apartments and few pipes takes about 0.5 MB, and the largest about 5 MB |
| Devices | 1 GB for every 2,048 that stay connected |
| Bookings | 1 GB for about every 50,000 apartments in the buildings that have bookings at one time |

**Give it more once its log warns that half of memory is used.** Beyond that, a crowd of stalled clients can make a plumber's change fail.

### Sizes

| What | The most |
|-|-|
| Bytes in a line that a client sends | 4,096. A `BOOK` has to fit in one line |
| Bytes in a `REPAIR` line that the broker sends | About 13,200 |
| Subscriptions on a connection | 64 |
| Buildings | 10,000 |
| Points in a building | 20,000 |
| Links in a building, which are its pipes, valves and heaters together | 20,000 |
| Apartments in a building | 5,000 |
| Repairs in a building | 100 |
| Bookings in a building | 50 |
| Valves in a repair or a booking | 200 |

In a building at all of those limits, a change takes about 0.7 s, or 0.4 s with no bookings, and other clients wait for it. Changes that are sent at the same time are made and saved one after another.

### Connections

The broker has 4,096 connections for each GB of memory, or about 70% of the limit on open files if that's fewer.

- **Devices** have 2,048 *places* for each GB, or three quarters of the connections if that's fewer. Once those are taken, a new client gets `BYE full` unless its first request is `AUTH`.
- **Strangers can take every device's place,** since a place needs no token. Tenants who are kept out hear nothing.
- **The other connections** are shared by workers, callers who have yet to send a request, and callers who are being turned away. Turning one away takes up to 8 s if it goes on sending.
- **A plumber gets in so long as those aren't full.** In 512 MB, with at least 3,000 open files, that allows a crowd of about 1,000 at once. A larger one can get her `BYE full` too, though a worker who's already signed in can still publish.
- **One public Internet address** is turned away sooner, once it has half of the connections and three quarters are in use.

### Changes that are refused for memory

These rules keep memory free for a plumber's change. A request that breaks one gets `ERR not-saved`.

| Request | It's refused if |
|-|-|
| `LOAD` of a new building or a larger plan | Saved data is within 32 MB of 70% of memory. The refusals last until a megabyte more than that is free |
| Any `BOOK` | The same |
| A `BOOK` that needs more memory | It would take all bookings past a 32nd of memory, or its building's past a 64th, however much is free |
| `CLOSE` or `START`, even from staff | It would take all repairs past a 64th of memory, and also its sender's own past an equal part of that 64th |

**A plan is larger** than the building's last if it has more points, mains, valves, links, apartments or hot supplies. It's also larger if it has a longer name for a valve, an apartment or a hot supply, comparing the longest with the last plan's longest, and so on down. Any other plan can still be loaded.

**A booking counts** 512 bytes, and 200 for each valve. A building with any booking also counts 512 bytes, and 300 for each of its supplies, warned or not. So the warnings that a later repair causes are already counted, and booking a building to every limit needs a broker with about 320 MB. These shares never stop a booking being replaced by one that's no larger.

**A repair counts** 512 bytes, and 200 for each valve. There's an equal part for each name that has a token, so nobody can use up another's. In 512 MB, one worker alone can have about 200 repairs of 200 valves, or 11,000 of one. Each of 20 workers is sure of 10 or 589, whatever the rest do. This rule refuses nothing that ends a repair or adds no valve.

### When memory can still run out

| When | What can happen | What to do |
|-|-|-|
| Devices flood a broker that has 256 MB or less | A change to a building with thousands of apartments briefly needs 10 to 20 MB of its own. It can be stopped while plans are under half, even if nothing is booked | Give the broker at least 512 MB |
| Several large plans are being sent, or large replies are left unread | A worker's connection can be reset. The largest plan takes about 15 MB from its first line until it's saved, and the largest reply 4 MB until it's been read. With all else at its limit, 512 MB has room for one such plan or about five such replies | Load large plans one at a time |
| New plans add apartments to booked buildings | **They can take warnings past their share,** and aren't refused for that. If many do, a crowd can make a change fail before plans reach half. No booking is dropped, and no more fit until enough have ended | Give the broker more memory, or let bookings end |
| Bookings were made with more memory, or by an older build | The same | The same |
| Repairs were opened with more memory, or by an older build | They're all kept, and may have filled memory so that a `FINISH` gets no reply | Run the broker with a quarter more memory until they're finished |

## What's proved

A *route* runs from a main to an apartment's cold or hot water, and passes no shut valve. The three rules in SPEC.md are proved, for every plan that can be loaded and any repairs in it:

1. **An apartment that still has a route is never told that its water is off.**
2. **Hot water counts as off when its heater loses cold supply.** If several heaters lead to it, it's off once they all have.
3. **Finishing one repair never announces a return while another still cuts the apartment off.**

The proofs are about the notices that the broker works out from its saved data. That it reads a plan or a request correctly, words a notice correctly and sends it promptly is [only tested](#whats-only-tested). Here is all that's proved.

**What tenants hear**
- No notice says that water is off where there's a route, or that it's on or back where there's none. So no return is announced while any repair's valves still cut the apartment off.
- A supply's warnings are its earliest three, in order and each from its start to its end, or all of them if it has fewer. None covers a time at which the supply would have a route.
- Between requests, a device is brought up to date. It gets one notice for each of its supplies that differs from what it last heard, then one if that supply's warnings differ, and nothing else. So if its water has lost its route since then, it's told that it's off.
- No request ends a subscription, unless it closes the connection, as an unknown command does.
- The reply to a subscription says how each of the apartment's supplies stands, and gives any warnings. Accepted or refused, a subscription gives away nothing else that's saved, so it names no repair, booking or plumber.
- Hot water has no route unless one of the heaters that lead to it has cold supply. Every plan that's loaded has only cold mains, and joins cold to hot only by heaters.
- The time in a notice that water is off is the first at which the repairs and bookings would leave it a route, and is `unknown` only if they never would.

**What a change does**
- It's saved just as it was asked for, and alters no other repair, booking or building. So booking and canceling turn no valve. A refused one alters nothing.
- A `CLOSE` that starts a booking removes it in the same change. The repair holds just the valves that were named, and has the time that was given or else the booking's.
- It never gives a new repair or booking the name of one of the building's valves while leaving that valve out of it. A booking that's started isn't new.
- Its audience has one true notice for each supply that it changes, then one if it changes that supply's warnings, and no others.
- It's made for whoever signed in on that connection, and is only confirmed once the store reports it saved.
- Only staff add a building or alter its network, and a plumber can't end or alter another's repair. Nobody can alter or start another's booking. Only its maker or staff can cancel it.
- An overrun only withdraws times that have passed and drops bookings whose `until` has. It opens and shuts no valve.
- A preview saves nothing, and gives the audience or the refusal that the change would get from the same saved data at the same time. The change itself may still fail to be saved.
- The building's rules accept a fair change. That's one whose sender may make it, whose valves and repair or booking are there, and whose times are in order and haven't passed. A new name has to be that of a booking that it starts, or else be free and not be that of a valve that it leaves out. The change has to be within the limits on repairs, bookings and valves, counting a valve each time that it's named.
- Those rules also accept a plan that has passed its checks, if it keeps the valves that are held or booked and there would be no more than 10,000 buildings.

**What's saved**
- Whatever code writes to the store, each building's saved supplies and warnings are right for its saved plan, repairs and bookings, and there are none for an apartment that isn't in the plan. This is proved of a new store and of every change to one. It isn't checked as the broker runs, or when it reads its data back.

## What's only tested

The proofs rest on what Stet's libraries say of the store, and leave out a request that panics or runs out of memory or time. A notice is proved true of the saved data from which it was made, so one that waits behind a slow reader may be out of date until the next arrives.

**It isn't proved that a fair change gets through.** It also has to pass the checks on memory under Limits, which are only tested, and then be saved. Those checks can refuse a `BOOK`, a `CLOSE` or a `START` while most of memory is free. Limits also gives the cases in which a change can run out of memory while plans are under half.

These are also only tested:
- That a `SUBSCRIBE` is carried out for the apartment that it names, that each reply is sent as it was worked out, and that a connection keeps its subscriptions and its sign-in from one request to the next.
- That changes and overruns go by the real time. The proofs take the time as given.
- Reading requests, the order of `BOOKINGS`, and the wording of replies and notices, including the `ERR` for a change that wasn't saved.
- That a building has just the mains, pipes, valves, heaters and apartments that its plan lists, and the other reasons to refuse a plan.
- Which token belongs to whom, the limit on guesses, and that `REPAIRS` and `BOOKINGS` need a token.
- Refusing a valve that isn't there or isn't held, a time that has passed, times that are out of order, or more than a limit allows.
- `KEEP-SHUT` lines.
- That a waiting connection is woken when its supply or warnings change, and that overruns and bookings that have run out are noticed.
- That changes take turns, and that each gets one.
- That a confirmed change survives a crash or a bad disk.
- That bookings and repairs keep to their shares of memory, and that devices, strangers, plans, bookings and others' repairs leave a plumber a connection and enough memory.

## The files

SPEC.md is the owner's brief, and NOTES.md has the rules that must always hold. demo/ has the sample building. Stet writes saved/ and proofs/, which record the saved types and the slowest proofs.

The code is in src/:
- **main** reads the settings and starts the broker.
- **network** is a building's plumbing, and **plan** reads it.
- **building** has the repairs, its part **bookings** has the bookings, and each says who may do what.
- **supply** traces water, **timetable** says which valves should be shut when, **forecast** finds each tap's spells, **outlook** picks its return time and warnings, and **notices** turns a difference into news.
- **state** is what's saved, **changes** previews or publishes a worker's change, **turns** lets one change run at a time, and **overruns** withdraws times that have passed and bookings that have run out.
- **memory** has every rule for sharing out memory, and **footprint** says how many bytes a repair or a booking counts for.
- **talk** handles a connection, and **subscriptions** is what its device has heard. **protocol** has the words of requests and replies, **refusal** has the errors, and **names** says what a name may be.
- **roster** has the tokens, **guests** counts the devices' places, and **intake** limits what a device can send ahead.

`stet prove --thorough` checks the proofs, and `stet test --thorough --scripts` runs all of these tests:

| Where | What it does |
|-|-|
| A module's own .tests file | It tests that module by itself. src/samples.tests has the workers and buildings that they share |
| src/scenes/ | These run the whole broker on a simulated network, disk and clock, with a file for each subject |
| src/model.tests | This is a slow model with two buildings, three workers, two devices, bookings, and plans whose mains, valves and apartments come, go and move. src/state.tests compares the saved state with it |
| src/main.tests | It starts and stops the whole broker, and compares its replies and notices with the model, through power failures |
| test/largest_\*.py | These run the largest building through the built program, with the most repairs and the most bookings |
| test/connections_\*.py | These fill its connections, with clients that hold them and with callers who are turned away |
| test/memory_\*.py | These fill its memory with plans, bookings, repairs or devices, and with all of those at once |

The scripts share test/broker.py, which starts the broker, test/samples.py, which has their buildings, and test/crowds.py, which connects their devices.
