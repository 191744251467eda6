# Notes

## Open questions
- **Do longer names for points or heaters make a plan larger?** They don't. Those names aren't saved, so they take no memory and there's nothing to compare them with.
- **Should a `CLOSE` be refused when it leaves out the valve that its own booking is named after?** It isn't, since the ticket has such a booking work as before. So with a booking named tie, `CLOSE elm tie east-foot` shuts only east-foot.

## Rules that must always hold
1. If my apartment still has a supply route, I'm never told that my water is off. Bookings and the clock turn no valve.
2. If my water is cut off, I'm told. That includes my hot water, when its heater loses cold supply.
3. I'm never told that my water is back while another repair still cuts me off.
4. I only hear about changes to my own water.
5. A preview lists just the people whom the change would reach, and touches nothing.
6. Once the broker has confirmed a change, no crash makes it forget.
7. Only staff load a network, and no plumber can end or alter another's repair.
8. However much is booked, whatever repairs others have opened, and however many devices and strangers stay connected, a plumber can still sign in and publish a change, within the limits that README.md gives. The main one is that plans take under half of memory.
9. The warnings that I last heard are my earliest three, and I'm never warned of a time when I'd have a route.
10. No plumber can alter, start or cancel another's booking.
11. Starting booked work is one change, so I hear nothing of any step on the way. If it's refused, the booking and its warnings stay as they were.
12. However many repairs have been accepted, they can still be finished.
13. A valve that I name is never silently taken for the name of new work instead.

## Other rules
- Every valve is open unless a repair holds it. For one that's normally shut, such as a bypass, staff keep a repair with no end time.
- Only a repair's own plumber can close more valves in it, even where staff could end it. A repair that holds no valves lasts until it's finished.
- A `CLOSE` without `until=` keeps the repair's time, or takes that of the booking that it starts. A time that has passed is refused.
- A `CLOSE` with a booking's name starts it, early or late, and may name valves that weren't booked. The booking goes whole, with its warnings, even if some of its valves weren't named. From anyone but the booking's maker, even staff, it gets `ERR not-yours`, as `START` does.
- Water is announced as back only when a change gives it a route, and never because a time has come. Within about ten seconds of an overrun, the repair's time becomes unknown, and tenants whose time that changes are told.
- A booking whose `from` has passed stays as it is, so a warning may start in the past. If it hasn't been started by its `until`, it's dropped within about ten seconds, as if canceled, even if the broker was down at that time.
- A time counts as passed from that very moment. A `BOOK` whose times are both past and out of order gets `ERR bad-time`.
- A new name that's a valve's gets `ERR duplicate` ahead of `ERR no-valve`, but after the refusals for a wrong time or for too many repairs or bookings.
- Starting a booking in a building that has 100 repairs gets `ERR too-many repairs`, and the booking stays.
- Hot water counts as off as soon as its last heater loses cold supply, whatever a tank still holds.
- A plan is refused whole if a line is wrong, if it has no apartment, or if a point would be dry with every valve open. Repairs and bookings carry over to a new plan, which has to keep their valves.
- A building's plan can be replaced, but a building can't be removed.
- Once saved data is within 32 MB of 70% of memory, any `BOOK` gets `ERR not-saved`, as a larger plan does, so that there's still room for repairs. No memory is kept for bookings.
- A `BOOK` that would pass bookings' share of memory is refused however much is free, since plans may yet need their half. That comes before its other refusals, and doesn't stop a booking being replaced by one that's no larger.
- The limit on repairs' memory also comes before a `CLOSE`'s or a `START`'s other refusals, and holds for staff too.
- Anyone who can reach the port may subscribe to any apartment. They learn its supplies and warnings, and nothing else about repairs, bookings or plumbers.
- The reply to a subscription replaces all that a device knew of the apartment, so a supply with no `planned` in it has no warnings.
- A device is told how things stand now, and not the notices that it missed.
- Subscribing needs an apartment that's in the plan. The subscription then lasts until the connection closes, even if the apartment leaves the plan and comes back.
- A device that reads too slowly skips ahead to what's true. A client with no subscription is disconnected after ten silent minutes, and any client after a silent minute in the middle of a request.
- A blank line isn't a command, so it closes the connection, except in a plan.
- Whatever follows a staff member's `LOAD` is read as a plan, up to a line that has only `END`. That line can't have a comment.
- Tokens are read at startup, so withdrawing one takes a restart. A name that's in both lists is one person.
