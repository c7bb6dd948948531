# Catching Up to Live

A TCP server that paces a late viewer through a match's recorded segments, and chooses what to skip so that they reach the live edge on time.
