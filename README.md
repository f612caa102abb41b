# How Many Extra Sheets

An HTTP service on Postgres that learns how many sheets a print shop's machines spoil, and works backward to the paper that a job needs.
