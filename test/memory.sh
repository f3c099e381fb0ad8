#!/bin/sh
# Checks README.md's bound on the memory that a repack borrows.
set -e
stet build bench/memory.stet -o tmp/memory

# The count, width, height, bytes a pixel and padding.
tmp/memory 400000 1 1 1 0
tmp/memory 290000 2 2 1 1
tmp/memory 155000 5 7 1 1
tmp/memory 45000 16 16 4 1
tmp/memory 1 4094 4000 4 1

# These take 1,368 bytes each with their borders, about the size that the heap rounds up the most.
tmp/memory 47000 17 16 4 1
