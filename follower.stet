// Turns a single guitar line into note starts, bends and endings as it is played.
