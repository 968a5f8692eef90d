# Notes

## Open questions about the spec
- **Do "stored gains" have to survive a restart?** Taken as no. They're stored in the running
  controller, and a restart is a new bench: a cold block, the factory gains and no fault.
- **Does a good tuning run put its gains to use?** The spec says "proposes", so it doesn't. A caller
  has to accept them.
- **What's a "jump"?** Taken as any change at the moment of the switch, or more than half a point of
  power in the second after it.
- **Who may call?** The spec names no users, so anyone who can connect may do anything, and all
  callers share one controller.

## Rules that must always hold
1. Switching between manual and automatic never makes the power jump.
2. A tuning run that doesn't settle into regular swings leaves all my stored gains exactly as they
   were, and that includes an earlier run's proposal.
3. A broken sensor turns the heater off, and it stays off until I reset the fault.
4. When heating produces no rise, I get a fault before the block runs away.
5. A healthy block never gets a fault, however I drive it.
6. A command that's refused changes nothing.
