A stand-in for a paper.
