# Orbit Element Lines
Reads and writes two-line satellite orbit records, for a program in C++.
