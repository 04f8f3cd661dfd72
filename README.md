# mclock
A request queue that gives each client a guaranteed rate, a maximum rate and a weighted share of what is left.
