# Where the Card Originates

An HTTP service on Postgres that decides a memory card's country of origin, stage by stage.
