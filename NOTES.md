# Notes

## Open questions
- **What makes a folder "separately delegated"?** Here, only that its owner isn't its parent's
  owner. If the two come to have the same owner they are one branch again, and may be exported
  together. There's no way to pin a folder to a server.
- **May a rename replace an entry?** Here it may not: it's refused with `exists`, even if the two
  paths are the same.

## Rules that must always hold
1. Once recovery ends, every entry has exactly one responsible server.
2. Exporting a folder leaves separately delegated descendants with their owners.
3. A rename leaves exactly one name, even across servers: the new one if I was told `ok`, and
   otherwise the old one.
4. An export never exceeds the load that its receiver agreed to take.
5. My operation takes effect once, however often its messages are lost or repeated, and no crash
   undoes it once I have the answer.
6. No folder ends up inside itself, cut off from the root.
7. When the faults stop, every operation gets its answer and nothing stays frozen.
