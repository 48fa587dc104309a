# Canal water turn exchange

An HTTP service where farmers trade timed irrigation turns on a branching canal.
