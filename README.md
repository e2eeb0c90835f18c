# Drawing transmittal revision register

An HTTP service on Postgres that tracks drawing revisions, their independent checking, and exactly
which sheets each recipient was sent and acknowledged.
