# Notes

## Open questions
- The spec has the teacher mark answers, passages and pinned options, but not references. So how is "both A and C" told from "vitamins A and C"? The server rewrites what is plainly a reference, and refuses a doubtful option until she marks it one way or the other, since a wrong guess would spoil a key.
- Is it always four versions? The spec also says "several", so she chooses the number.
- May the questions under one passage change places with each other? They do.

## Rules that must always hold
1. Every version has each of my questions exactly once, in the section where I put it.
2. Every version is worth the same total points.
3. The key always points to the option that I marked correct.
4. Questions that share a passage stay together, right after it.
5. An option that I pinned never moves, and no option is lost or repeated.
6. An option such as "both A and C" names the same options on every version.
7. The same questions and seed always give me the same papers.
