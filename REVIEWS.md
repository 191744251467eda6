# Reviews

## 2027-01-07, of 37046b8

Three bugs, all of which stop a plumber publishing when memory runs short. I found no wrong notice, no way to alter another's work, and no confirmed change that a crash lost.

### What I tried
All of it was on the built broker.
- 30,000 random requests, each previewed first, against a model written from README.md. It compared replies, `KEEP-SHUT` lines, listings and a device's notices, through 154 kills.
- Odd times (offsets, leap seconds, year 9999, nanoseconds), CRLF, tabs, names such as `END`, lines of 4,096 bytes, and requests and plans that were cut short.
- Eight plumbers at once, kills and shutdowns while busy, overruns while memory was short, and strangers who go on sending after a refusal.
- A second broker on the same data, and data that was linked, moved while in use, damaged or cut short.
- Crowds of devices beside the largest building, with `STET_MEMORY` at 256M, 512M and 1024M.

### Bugs
`plan(n)`, `name`, `at` and `booking` are those of test/memory.py. *Flooding* devices take every place, each subscribe to the same 64 apartments, and then send those requests 20 times more without reading.

**1. With 512 MB and plans under half, bookings and devices stop plumbers who publish at the same time.**
- Input: `STET_MEMORY=512M`. Load s as `plan(64)`. Load t as `plan(0)` and 19,997 more cold points, each behind its own valve from b, with an apartment on 5,000 of them and all of those names 64 bytes long. Load 462 buildings of `plan(1000)`. The log hasn't warned of half. Book hours 1, 3, 5 and 7 in s and t, and hours 1, 3 and 5 in the others until that's refused. Connect 1,279 devices to s, close and finish its valve three times, and have them flood. Then three connections, signed in as a plumber, each send `CLOSE t` at once, with a new name and one apartment's valve.
- Right: each gets `OK 1`. That's the ticket's third must-hold and rule 8, and README.md says that 512 MB is enough for this building.
- Seen: one of the three was reset with no reply. Its repair wasn't saved, so its tenant wasn't told. The log has `task stopped: Memory`. With eight at once, three to five were reset, in each of three runs. One or two at once got through. So did all eight with nothing booked, with devices that don't flood, or with 1 GB.

**2. Plans that are larger only by their names get past the memory check, and then shutoffs are refused.**
- Input: `STET_MEMORY=256M`, with no devices or bookings. Load Elm Court and one `plan(5000)`. Load buildings like `plan(1000)`, but with apartments a0 to a999, until `ERR not-saved` (426 fit). Load each again as `plan(1000)`, which has 64-byte names. Then send `CLOSE elm leak top-floor`.
- Right: the first of those reloads gets `ERR not-saved`, and the `CLOSE` gets `OK 1`, as it did before them. NOTES.md says that a larger plan is refused at this point, "so that there's still room for repairs".
- Seen: 223 reloads were accepted, until memory was full. The `CLOSE` got `ERR not-saved`.

**3. Repairs can fill memory while plans take 5% of it.** This is within the limits, though it would take a runaway client or a stolen token.
- Input: `STET_MEMORY=256M`, with no devices or bookings. Load Elm Court, and 400 buildings of `plan(1)` with 200 more valves from a to b, whose names have 18 bytes. In each in turn, ann opens 100 repairs that hold those 200 valves, until one is refused (about 10,300 fit). Then she sends `CLOSE elm leak top-floor`, and finishes her first repair.
- Right: both are accepted, by rule 8. Neither README.md nor NOTES.md gives repairs as a gap in it.
- Seen: the `CLOSE` got `ERR not-saved`. The `FINISH`, which would have made room, was reset with no reply.

### For the owner to decide
I tried the gaps that the project names. These could hurt a user.
- **A `CLOSE` that starts a booking drops the booked valves that it doesn't name, and its reply doesn't say so.** With east-foot and top-floor booked as leak, `CLOSE elm leak boiler-feed` told 2E `cold planned none`, and never `cold off`. The ticket's "They're shut too" can be read as adding to the booked valves. A plumber who reads it so leaves a tenant dry, with the warning withdrawn.
- **New plans for booked buildings can break the third must-hold.** With 512 MB, I booked 440 buildings of one apartment three times each, and reloaded them as `plan(1000)`. 358 were accepted, which is under 40% of memory in plans. With 1,279 devices subscribed, every `CLOSE` in a building of 5,000 apartments was reset.
- **So can flooding devices, with 256 MB.** With 205 of `plan(1000)`, nothing booked and no warning in the log, 639 of them got every `CLOSE` reset in a building of 5,000 apartments and 20,000 links.
- **A stranger can keep all tenants out,** by taking every device's place with `PING`. A tenant then gets `BYE full`. Plumbers still get in.
- **A tenant can be given a time that has passed.** Half a second after repair r overran, `CLOSE elm r top-floor` told 2E `cold off` with the old time. It became `unknown` within ten seconds.
- **A journal that's cut short loses confirmed repairs, and only the log says so.** With state.1 cut in half, the broker started with 1 of 20 repairs. A changed byte in the middle, or an empty file, stops it with exit code 4.

### What's called proved
In a scratch copy I made four slips together, and `stet prove` still passed: every change but a `BOOK` was refused for bookings' share of memory, a `SUBSCRIBE` went to the wrong apartment, a connection forgot its subscriptions after each reply, and the check for overruns ran a day ahead. The committed code has none of these. The next commit has README.md say that those parts are only tested.

## 2027-01-07, a second look, of 01d1615

One more bug, in which callers with no token keep a plumber from connecting. I found no wrong notice and no lost data. The code hasn't changed, so the three bugs above still stand, and I didn't repeat them.

### What I tried
All of it was on the built broker, in places where the review above didn't look.
- Restarting with memory full of plans, and opening data that was saved by 440d68d and 16b36d6, the builds from before the last two tickets.
- 47,760 changes from four connections, through several rewrites of the journal, with plans just under half of 512 MB. Also 300 clients that fell idle or stalled between changes to a large building.
- Overruns in 10,000 buildings at once (the last tenant heard after 11 s), and whether bookings give their share back however they end.
- A disk that refused writes as a booking was started, and then recovered.
- Long runs of requests sent without waiting, 60 changes at once in the largest building, 10,000 devices that send and read without pause, half-closed connections, and notices during a half-sent line.
- Plans with a byte order mark, Latin-1, odd spaces, another plan inside, 20,000 mains or a ring of 20,000 valves, and odd or repeated tokens.
- Callers who come back again and again to a broker that's full.

### Bugs
**1. Callers who have been turned away can keep a plumber from connecting, so her shutoff isn't published.** It takes no token, and memory isn't short.
- Input: `STET_MEMORY=512M`, with just Elm Court. Connect devices that send `SUBSCRIBE elm 2E`, until one gets `BYE full` (1,279 fit). Then start either of these crowds. About once a second, a plumber connects, sends `AUTH` with her token and `CLOSE elm leak top-floor` in one write, reads the first reply and hangs up.
  - (a) 200 strangers each send `PING` every 50 ms without reading, and connect again when a send fails.
  - (b) 200 more devices each connect, send `SUBSCRIBE elm 2E` 50 ms later, and on `BYE` hang up and connect again at once. README.md tells devices to connect again, and gives no pause. The plumber's write also comes 50 ms after she connects. That delay stands for the tunnel that README.md suggests.
- Right: she's signed in every time, and 2E hears `cold off unknown`. README.md says that one connection in 16 is kept for workers, and that a new client gets `BYE full` "unless its first request is `AUTH`". Rule 8 says that she can publish however many devices and strangers stay connected. I count this as a bug, and not as the library's way of holding off callers, because the project makes those promises itself.
- Seen: with (a), she got `BYE full` in 55, 56 and 56 of 60 tries, in three runs, and up to 39 times in a row. With (b), she got it in 26 and 21 of 40. Only one other worker was connected, and that one could still publish. She got in every time in (a) with 100 strangers, with one `PING` a second, or with strangers who hang up on `BYE`. So she did in (b) with 60 devices, with a second's pause before each came back, or with no delay of her own.

### For the owner to decide
- **A `FINISH` whose reply is lost takes its `KEEP-SHUT` lines with it.** With ann's repair x and bo's y both holding top-floor, ann sent `FINISH elm x` and hung up without reading. She sent it again, as README.md advises, and got only `ERR no-repair x`. Unless she previewed it or lists `REPAIRS`, nothing warns her not to open the valve on bo's work.
- **One plumber's two jobs become one if she uses a name twice, and the reply doesn't say so.** ann sent `CLOSE elm leak top-floor`, and on another connection `CLOSE elm leak boiler-feed` and `FINISH elm leak`. That told 2E `cold back`. It follows README.md, but a crew that shares a token could announce a false return this way.
