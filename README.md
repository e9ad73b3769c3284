# evq

Finds ordered sequences of events in structured logs, including those where an expected event
never came.
