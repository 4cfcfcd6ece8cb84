# Mission Mass and Burns
A spacecraft worksheet for the terminal. SPEC.md says what it's for.
