# Alumni profile merge service

A TCP server that merges duplicate alumni profiles, and finds the surviving profile by any identifier that a person has ever held.
