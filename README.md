# Kiln Link Window Console

An HTTP service that replays kiln controllers' captured link traffic through a sliding-window retransmitter, and serves a page for each link.
