# Three reds are left, and any of them may be hit.
table 3569 1778

cue    1900  620
red1   2950 1010
red2   2600  950
red3   3200 1000
blue   2380  850
pink   2790  860
