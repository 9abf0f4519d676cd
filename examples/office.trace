# Everyone works under /work.
0 ann list /work/app 100 times
0 bo list /work/docs 100 times
0 cy list /work/site 100 times
0 di list /work/site 100 times

# Meanwhile, entries come and go across the boundaries of ownership.
200 ed create /work/app/vendor/png.c
400 ed rename /work/docs/draft.md /work/app/manual.md
600 ed create /work/docs/old/
600 ed rename /work/docs/old /work/site/archive

# And things go wrong.
300 drop 10% for 600
300 duplicate 10% for 600
410 crash 2 for 150
