# Integer Range Evidence
Calculates the possible range of each integer in Go functions, and lists the operations that can't be shown safe.
