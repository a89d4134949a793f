# Kiln 3: two controllers. Times are milliseconds since the capture began.
link zone-1 window=4 timeout=300 first=253
link flue window=2 timeout=500

# Frame 254 is lost on the line, and gets through after a timeout.
0 zone-1 send T=1021
20 zone-1 recv 253
40 zone-1 ack 253
100 zone-1 send T=1024
150 zone-1 send T=1026
170 zone-1 recv 255
190 zone-1 ack 253
200 zone-1 send T=1029
220 zone-1 recv 0
250 zone-1 send T=1031
270 zone-1 recv 1
300 zone-1 send T=1033
420 zone-1 recv 254
425 zone-1 recv 255
440 zone-1 ack 1
460 zone-1 recv 2

# Noise turns an acknowledgment of 2 into one of 66.
480 zone-1 ack 66
760 zone-1 recv 2
780 zone-1 ack 2

# The flue's second reading is acknowledged but never arrives, which leaves a gap in the log.
0 flue send O2=4.1
30 flue recv 0
60 flue ack 0
300 flue send O2=3.9
360 flue ack 1
600 flue send O2=3.8
630 flue recv 2
