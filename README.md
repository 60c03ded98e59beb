# Wake Reason Arbiter
A UDP server that collects pending-interrupt reports from simulated controllers, and says why the board woke.
