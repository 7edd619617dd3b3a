# Workshop Patch Graph

An HTTP service where students jointly wire a graph of pattern-making nodes.
