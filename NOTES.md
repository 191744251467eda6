# Notes

## Open questions
- **Should a `BOOK` line be allowed more than 4,096 bytes?** A booking may have 200 valves, and is sent whole in one request. The limit on a line is as it was, so 200 only fit if their names average 18 bytes or less. About 60 of the longest names fit.
- **Should some memory be kept for bookings?** They share the plans' 70%, so once plans have taken all of that, nothing more can be booked. The rest is needed for repairs. Stopping plans sooner would leave room, but fewer buildings would fit. They also count toward the half in rule 8.

## Rules that must always hold
1. If my apartment still has a supply route, I'm never told that my water is off. Bookings and the clock turn no valve.
2. If my water is cut off, I'm told. That includes my hot water, when its heater loses cold supply.
3. I'm never told that my water is back while another repair still cuts me off.
4. I only hear about changes to my own water.
5. A preview lists just the people whom the change would reach, and touches nothing.
6. Once the broker has confirmed a change, no crash makes it forget.
7. Only staff load a network, and no plumber can end or alter another's repair.
8. However many devices and strangers stay connected, a plumber can still publish a change, so long as plans, with their bookings and warnings, take under half of memory.
9. The warnings that I last heard are my earliest three, and I'm never warned of a time when I'd have a route.
10. No plumber can alter, start or cancel another's booking.

## Other rules
- Every valve is open unless a repair holds it. For one that's normally shut, such as a bypass, staff keep a repair with no end time.
- Only a repair's own plumber can close more valves in it, even where staff could end it. A repair that holds no valves lasts until it's finished.
- A `CLOSE` without `until=` keeps the repair's time. A time that has passed is refused.
- Water is announced as back only when a change gives it a route, and never because a time has come. Within about ten seconds of an overrun, the repair's time becomes unknown, and tenants whose time that changes are told.
- A booking whose `from` has passed stays as it is, so a warning may start in the past. If it hasn't been started by its `until`, it's dropped within about ten seconds, as if canceled, even if the broker was down at that time.
- A time counts as passed from that very moment. A `BOOK` whose times are both past and out of order gets `ERR bad-time`.
- A `START` in a building that has 100 repairs gets `ERR too-many repairs`, and the booking stays.
- Hot water counts as off as soon as its last heater loses cold supply, whatever a tank still holds.
- A plan is refused whole if a line is wrong, if it has no apartment, or if a point would be dry with every valve open. Repairs and bookings carry over to a new plan, which has to keep their valves.
- A building's plan can be replaced, but a building can't be removed.
- Once saved data is within 32 MB of 70% of memory, a `BOOK` or a new or larger plan gets `ERR not-saved`, so that there's still room for repairs.
- Anyone who can reach the port may subscribe to any apartment. They learn its supplies and warnings, and nothing else about repairs, bookings or plumbers.
- The reply to a subscription replaces all that a device knew of the apartment, so a supply with no `planned` in it has no warnings.
- A device is told how things stand now, and not the notices that it missed.
- Subscribing needs an apartment that's in the plan. The subscription then lasts until the connection closes, even if the apartment leaves the plan and comes back.
- A device that reads too slowly skips ahead to what's true. A client with no subscription is disconnected after ten silent minutes, and any client after a silent minute in the middle of a request.
- A blank line isn't a command, so it closes the connection, except in a plan.
- Whatever follows a staff member's `LOAD` is read as a plan, up to a line that has only `END`. That line can't have a comment.
- Tokens are read at startup, so withdrawing one takes a restart. A name that's in both lists is one person.
