# Notes

## Open questions
The spec is a short brief. These are the readings that the owner is likeliest to want changed.

- **Does "when their supply returns" mean a notice at the return, or a forecast?** Tenants get both. A repair may have an expected end, and a shutoff notice says when water should be back.
- **Who may listen?** Anyone who can reach the port may subscribe to any apartment, without a token. They learn whether it has water and when that should return, and nothing about repairs or plumbers. A stranger can also take all of the connections that devices may have, so that no more tenants can subscribe. The alternative is a token for each apartment.
- **Does a device need the notices that it missed?** It's told how things stand now. A shutoff that began and ended while it was away is never mentioned, since that would tell an apartment with water that its water is off.
- **Is a shutoff announced ahead of time?** No. A published change means that the valve is being turned now.
- **How much of memory may plans take?** Up to about 70%, though past half, stalled clients can use up the rest and make a change fail. Refusing plans at half would close that, but fewer buildings would fit.

## Rules that must always hold
1. If my apartment still has a supply route, I'm never told that my water is off.
2. If my water is cut off, I'm told. That includes my hot water, when its heater loses cold supply.
3. I'm never told that my water is back while another repair still cuts me off.
4. I only hear about changes to my own water.
5. A preview lists just the people whom the change would reach, and touches nothing.
6. Once the broker has confirmed a change, no crash makes it forget.
7. Only staff load a network, and no plumber can end or alter another's repair.
8. However many devices and strangers stay connected, a plumber can still publish a change, so long as plans take under half of memory.

## Other rules
- Every valve is open unless a repair holds it. For one that's normally shut, such as a bypass, staff keep a repair with no end time.
- Only a repair's own plumber can close more valves in it, even where staff could end it. A repair that holds no valves lasts until it's finished.
- A `CLOSE` without `until=` keeps the repair's time. A time that has passed is refused.
- Water is announced as back only when a change gives it a route, and never because a time has come. Within about ten seconds of an overrun, the repair's time becomes unknown, and tenants whose time that changes are told.
- Hot water counts as off as soon as its last heater loses cold supply, whatever a tank still holds.
- A plan is refused whole if a line is wrong, if it has no apartment, or if a point would be dry with every valve open. Repairs carry over to a new plan, which has to keep the valves that they hold.
- A building's plan can be replaced, but a building can't be removed.
- Once saved data is within 32 MB of 70% of memory, a new or larger plan gets `ERR not-saved`, so that there's still room for repairs.
- Subscribing needs an apartment that's in the plan. The subscription then lasts until the connection closes, even if the apartment leaves the plan and comes back.
- A device that reads too slowly skips ahead to what's true. A client with no subscription is disconnected after ten silent minutes, and any client after a silent minute in the middle of a request.
- A blank line isn't a command, so it closes the connection, except in a plan.
- Whatever follows a staff member's `LOAD` is read as a plan, up to a line that has only `END`. That line can't have a comment.
- Tokens are read at startup, so withdrawing one takes a restart. A name that's in both lists is one person.
