# spareheap
An allocator that stores each block's description in three separate places, and repairs
disagreements by vote.
