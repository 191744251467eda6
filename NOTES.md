# Notes

## Rules that must always hold
For a tenant:

1. If my apartment still has a supply route, I'm never told that my water is off. Bookings and the clock turn no valve.
2. If my water is cut off, I'm told. That includes my hot water, when its heater loses cold supply. I only hear about my own water.
3. I'm never told that my water is back while another repair still cuts me off.
4. The warnings that I last heard are my earliest three, and I'm never warned of a time when I'd have a route.

For a plumber:

5. A preview lists just the people whom the change would reach, and touches nothing.
6. Once the broker has confirmed a change, no crash makes it forget.
7. Only staff load a network. No other plumber can alter or end my repair, or alter, start or cancel my booking.
8. Starting booked work is one change, so tenants hear nothing of any step on the way. If it's refused, the booking and its warnings stay as they were.
9. A valve that I name is never silently taken for the name of new work instead.
10. I can still sign in, publish a change and finish any of my repairs, however much is booked, whatever repairs have been opened, and however many devices and strangers stay connected. That holds within the limits that README.md gives, and the main one is that plans take under half of memory.

## Other rules

### Repairs and bookings
- Every valve is open unless a repair holds it. For one that's normally shut, such as a bypass, staff keep a repair with no end time.
- Only a repair's own plumber can close more valves in it, even where staff could end it. A `CLOSE` without `until=` keeps the repair's time.
- A repair that holds no valves lasts until it's finished.
- When a `CLOSE` starts a booking, the booking goes whole, with its warnings. The `CLOSE` may leave out any booked valve, even the one that the booking is named after.

### Time
- A time counts as passed from that very moment.
- Within about ten seconds of an overrun, the repair's time becomes unknown, and tenants whose time that changes are told.
- A booking whose `from` has passed stays as it is, so a warning may start in the past. If it hasn't been started by its `until`, it's dropped within about ten seconds, as if canceled, even if the broker was down at that time.

### Which refusal comes first
- A refusal for memory comes before those for a change's times, names, valves or owner.
- A `CLOSE` or an `EXPECT` that gives a past time gets `ERR past-time`, even if its building isn't there. A `BOOK` gets `ERR no-building` first, and `ERR bad-time` if its times are both past and out of order.
- A new name that's a valve's gets `ERR duplicate` ahead of `ERR no-valve`, but after the refusals for a wrong time or for too many repairs or bookings.

### Plans
- Hot water counts as off as soon as its last heater loses cold supply, whatever a tank still holds.
- A building's plan can be replaced, and its repairs and bookings carry over. A building can't be removed.
- Longer names for points or heaters don't make a plan larger, since those names aren't saved.
- Whatever follows a staff member's `LOAD` is read as a plan, up to a line that has only `END`. That line can't have a comment.

### Devices and tokens
- The reply to a subscription replaces all that a device knew of the apartment, so a supply with no `planned` in it has no warnings.
- A device that comes back, or reads too slowly, is told how things stand now, and not the notices that it missed.
- A subscription lasts until its connection closes, even if the apartment leaves the plan and comes back. Subscribing twice doesn't double the notices.
- Tokens are read at startup, so withdrawing one takes a restart. A name that's in both lists is one person.
- A connection acts for whoever signed in on it last.
