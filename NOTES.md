# Notes

## Rules that must always hold
1. Every version has each of my questions exactly once, in the section where I put it.
2. Every version is worth the same total points.
3. The key always points to the option that I marked correct.
4. Questions that share a passage stay together, right after it.
5. An option that I pinned never moves, and no option is lost or repeated.
6. An option such as "both A and C" names the same options on every version.
7. The same questions and seed always give me the same papers, in later releases too, since that's how I get a lost key back. A later release may refuse a doubtful option that an earlier one accepted, so long as marking it `LITERAL` gives me my old keys back.
8. If the server changes a letter that I didn't mark, it has told me which line that's on.
9. Students who chose the same options get the same points, whichever versions they sat.
10. With no `CREDIT` or `DROP`, a student earns a question's points just when their letter is the one on that version's printed key.
11. A section that has `LAST` questions ends with them, in my order, on every version.
12. Two options that differ only in the order of the letters that the server takes for references are never printed alike. A letter that it keeps counts as a word, so "@A beats @B beats C" beside "C beats @B beats @A" is outside this rule.

## Other rules

### Papers
- Sections stay in the order that she sent them, and question numbers run on through the whole paper. The questions under one passage may change places with each other, unless they're `LAST`.
- Where questions have the same number of movable options and no pinned answer, each of those letters is the answer equally often, to within one, in each section and on the whole paper. Otherwise a section's other questions make up the difference as far as they can.
- Versions avoid having the same letter at the same question number, but that even spread comes first, even where it can be guessed. So a section of four questions with four options has one answer at each letter, and a student who knows three can tell the fourth.
- Asking for more versions leaves the first ones as they were. Changing one section doesn't reorder another's questions, though it may reorder their options.

### Wordings
- An option that names others is shuffled like any other unless it's pinned. It can't name itself, or a later option that also names others.
- A rewritten letter is a capital. "(A, B) or C", "A or (B is false)" and "A, and B is false" aren't plain lists, so their letters keep their order.
- A plain reference such as "A and C" is doubtful if the passage, the question or its other options use every one of its letters for something else, in the same case.
- Once an option has a letter marked with `@`, its unmarked letters are left alone, unless it seems to lack a mark. A letter with a word of its own before it, as in "vitamin A and @C", needs none.
- In a marked range, a run of dashes or tildes counts as one, and a soft hyphen and the Japanese "ー" count as dashes. Parentheses don't hide the dots of "All of (a)...(c)".
- When "A and B" is compared with another option, a symbol such as "&" counts as punctuation, and a letter that's repeated has to be repeated in both.
- For a `CHECK` line, any white space after an "A" is a space, and a raised or lowered digit isn't a digit, so "B₁₂" gets a line. An accent that's sent as a character of its own is part of its letter, so "ça" gets none.
- In a question or a passage, an `@` marks nothing, and "see question 3" isn't renumbered. She has to pin all of the options of a question such as "Why is option A wrong?".

### Mistakes and limits
- A refused section reports one mistake at a time. A question's options are first read one by one, for `unpinned_above`, an `@` that needs spaces, a range and a missing mark, in that order. References to a missing option or in a circle come next, and a pair such as "A and B" and "B and A" comes last.
- A refused `REDO` leaves its section missing, even if that had been accepted before.
- A question takes one `LAST` and no `LITERAL`, so `LAST LAST QUESTION` and `LAST LITERAL QUESTION` get `unknown_command`.
- A first line that looks like a web request is turned away, even if it's a comment such as `# quiz HTTP/2`.
- Comments, blank lines and replaced sections count toward the limit on an exam's size, even among the sheets. Mistyped sheets count toward the sheets' limits, which hold even if she ends with `FINISH`. `MARK` itself counts toward no limit.
- One machine can hold every connection by sending a line every few minutes, and the others then get `BYE`.

### Marking
- `SHEET`, `CREDIT`, `DROP` or `MARK` inside a section gets `ERR section_open`, as `FINISH` does. A sheet that isn't UTF-8 or is over 16 KiB gets `ERR`, as any line does, and not `UNMARKED`.
- A `CREDIT`'s letters may be small or repeated, and need blanks between them. With none, or with "BC" or "B,C", it gets `no_such_option`. Anything after a `DROP`'s question gets `no_such_question`.
- Only the first bad `CREDIT` or `DROP` is reported, and it's reported even if a later line replaces it. If both its question and its options are bad, it gets `no_such_question`.
- A dropped question still needs its character on each sheet. A question that's worth 0 points is right or missed like any other.
