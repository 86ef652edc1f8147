# Find the Dead Stage

A fault-finding trainer for the terminal. SPEC.md says what it's to do.
