# markers
Ordered markers on a line with minimum and maximum gaps, where moving one pushes or pulls the others only as far as it must.
