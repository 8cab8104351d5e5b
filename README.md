# Book index

An HTTP service on Postgres that merges the index terms of a book's authors into one index.
