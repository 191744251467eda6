# Who Loses Water Notices

A broker that works out from a building's pipes and valves which tenants should hear about a shutoff, and when their supply returns.
