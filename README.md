# Subscription Standing Check

A UDP server that works out which edition a subscriber may use today, from a file of billing events.
