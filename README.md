# Stocktake

An HTTP service on Postgres that estimates a stocktake's error from sampled recounts.
