# Shaking the China Pig

A wagering game for three to six players, served over TCP to any line-by-line client.
