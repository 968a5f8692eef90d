# Self Tuning Temperature Controller

A TCP server that plays a panel temperature controller and the heater block that it regulates.
