# Guitar Note Follower

A library for C++ programs that turns a single guitar line into note starts, bends and endings as
it is played.
