# Notes

## Open questions about the spec
- **What if no usable load is on its way?** Read literally, every speed then keeps the reserve "until each usable load arrives", so the answer would be full speed toward an empty hopper. The server advises the slowest speed instead, and says when the mix runs out.
- **What if the slowest speed eats into the reserve, but doesn't empty the hopper?** The server advises the slowest speed, with a warning of its own.
- **How does a load stop being "on its way"?** The paver names the loads that it has taken in the same datagram as its hopper reading. A separate message could be lost or overtaken, and the load would count both in the hopper and on the road.
- **What about a truck that is late, or due after the cooling table ends?** Nothing says when or how hot it will arrive, so it's excluded, with its own reason.
- **Should time in the queue count as cooling?** The spec judges the mix as it arrives, and so does the server. A truck that is already waiting is judged by its temperature now.
- **Who may send?** The spec names no credentials, so anyone who can reach the port is believed.

## Rules that must always hold
1. The advised speed is in the crew's range, and is the fastest that keeps the reserve in the hopper until each usable load arrives.
2. If even the slowest speed would empty the hopper, the crew is told so.
3. A load never counts if its report is stale or its mix will arrive too cold.
4. The advice names each load that was left out, and says why.
5. No load counts twice, however often or late its datagrams come, and not once it's in the hopper.
6. An older report never replaces a newer one, from a truck or from the paver.
7. No datagram stops the server.
