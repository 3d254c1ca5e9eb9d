# The end of a frame, on a full-size snooker table.
table 3569 1778
diameter 52.5

cue    1900  620
red    2950 1010
blue   2380  850
pink   2790  860
black  3245  889
brown   737  889
