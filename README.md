# Crash Dump Sampling Store

An HTTP service that groups laptop crash reports, and asks for a full memory dump only when it would
add variety to the samples already held.
