# Notes

## Open questions
- The spec's loom "keeps working", but it doesn't say on what once it has woven all that was sent. Here it weaves a fresh warp from the last recipe, and it can't be stopped.

## Rules that must always hold
1. A stretch of thread takes color only from the baths in which I left it unbound, in the order that I chose.
2. Weaving may shift a thread, but it never changes the order of its colors, and none of them is lost.
3. Every thread that I prepared appears exactly once across the cloth.
4. Every warp that I send is woven, in the order that I sent them, just as it was when I sent it.
5. A weight pulls only its own threads, and I can always bring them back to an even tension.
6. A length that I save comes back as it was woven, with its recipe, and saving never overwrites another.
