# Notes

## Open questions
The spec is a short brief. These are the readings that the owner is likeliest to want changed.

- **Does "when their supply returns" mean a notice at the return, or a forecast?** Tenants get both. A repair may have an expected end, and a shutoff notice says when water should be back.
- **Who may listen?** Anyone who can reach the port may subscribe to any apartment, without a token. They learn whether it has water and when that should return, and nothing about repairs or plumbers.
- **Does a device need the notices that it missed?** It's told how things stand now. A shutoff that began and ended while it was away is never mentioned, since that would tell an apartment with water that its water is off.
- **Is a shutoff announced ahead of time?** No. A published change means that the valve is being turned now.

## Rules that must always hold
1. If my apartment still has a supply route, I'm never told that my water is off.
2. If my water is cut off, I'm told. That includes my hot water, when its heater loses cold supply.
3. I'm never told that my water is back while another repair still cuts me off.
4. I only hear about changes to my own water.
5. A preview lists just the people whom the change would reach, and touches nothing.
6. Once the broker has confirmed a change, no crash makes it forget.
7. Only staff load a network, and no plumber can end or alter another's repair.
