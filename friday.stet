// Plays a restaurant's service, to show which missing shift makes dinner late.
