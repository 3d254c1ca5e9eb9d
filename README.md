# Is the Ball Snookered

Decides which straight shots can reach a target ball among others.
