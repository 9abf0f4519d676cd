# Server 0 has everything, apart from one folder that's already delegated.
/work/app/main.c
/work/app/vendor/ on 1
/work/app/vendor/zlib.c
/work/docs/draft.md
/work/site/index.html
