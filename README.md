# Tunnel Prefix Pusher

A daemon that pushes each tunnel peer the smallest set of prefixes that covers its allowed address ranges, minus its excluded ones.
