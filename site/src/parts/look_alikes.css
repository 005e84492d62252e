/* A list cuts a long line short, and staff need all of this one. */
.list small { white-space: normal; overflow-wrap: anywhere }
