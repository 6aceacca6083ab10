# Reviews

## 2027-01-06, at 0966fd2

### Bugs, worst first
All three are about an option's wording.

**1. A close relative of "all of the above" is shuffled, with no warning.**

    EXAM 4 1 T
    SECTION s
    QUESTION 1 Which is a mammal?
    ANSWER Whale
    OPTION Shark
    OPTION Trout
    OPTION None of the animals listed above
    END SECTION
    FINISH

- Right: `REFUSED section 1 unpinned_above line 7`. README.md says that "All of the above" and the like are refused unless they're `LAST` or `LITERAL`.
- Got: `OK`, and no `CHECK` line. Version 3 has A Shark, B Trout, C None of the animals listed above and D Whale. So C is true on that paper alone, yet `SHEET 3 C Bo` gets `points 0`.
- "All three above", "All of the animals listed above", "None of the reasons given above" and "All of the earlier options" are accepted too. As the `ANSWER`, each was printed as option A, with nothing above it.

**2. Letters that aren't a list are sorted, so the key points to a false statement.** In the same exam, make the options these:

    OPTION Whale
    OPTION Shark
    OPTION Trout
    ANSWER The correct answer is A, B and C are wrong

- Right: the first letter names Whale on every version (rule 6 of NOTES.md), as it does when the letters have `@`. Or else the option is refused as doubtful.
- Got: it names Trout or Shark on all four. Version 1 has "The correct answer is B, C and D are wrong", where B is Trout and D is Whale. There's a `rewritten` line, but she did mean the letters as references, so it gives her no reason to mend anything.
- "The answer is A and B is wrong" is sorted too. On version 1 it says that the answer is Shark and that Whale is wrong.

**3. Some marked ranges are shuffled, with no warning.** Make the options Whale, Bat, Dog and `ANSWER @A up through @C`.

- Right: `REFUSED section 1 letter_range line 7`. README.md says that a range is refused because it can't be shuffled.
- Got: `OK`, and no `CHECK` line. Version 3 has A Bat, B Dog, C Whale and the answer "C up through B", which leaves out Bat.
- So do `@A till @C`, `@A until @C`, `@A ~ @C`, and `@A-@C` when its hyphen is U+2010, U+2011 or U+2212.

### For the owner to decide
README.md or NOTES.md allows each of these, but each could hurt someone.
- **True/false questions can give away a section's other answers.** A section had 10 pinned true/false questions, half of them true, and 10 with four options. On all 26 versions, none of those 10 had its answer at A or B. With 20 true/false questions and 10 with three options, all 10 answers were C on every version. Should letters be spread only among questions with the same number of options? That would change old papers (rule 7).
- **A small edit before `MARK` gives wrong marks, with no warning.** A perfect sheet for 20 questions got 4 points once `LAST` was put before the first question, and 6 with another seed. Neither got a `DOUBT`. Should the papers carry a code that `MARK` can check?
- **Some references go wrong with no `CHECK` line.** I saw that with "A is the best answer", "AC", "The first two", a `LAST` "The previous option", and a question that asks "Why is option @A wrong?". "B is the best answer" does get a line.
- **"Both A and B above" may move above the options that it names.** It was printed as option A, "Both C and D above". Its letters are right.
- **A sheet with no answers can be marked.** With four questions, `SHEET 1 Anna Lee` scores the answers A, N, N, A for "Lee".
- **`split_passage` refuses a `LAST QUESTION`** that the ticket would allow "wherever I could write a `QUESTION`". This is still the open question in NOTES.md.

### What else I tried
None of this found a bug. It was all against the built server.
- 2,000 random exams, with passages, `LAST` questions, pins, references, `REDO` and up to 26 versions. A separate checker judged every paper and key and the spread of letters, and worked out the whole reply to `MARK`, with `CREDIT`, `DROP` and `DOUBT`. Just the 331 that would split a passage were refused.
- Odd points, invisible and control characters, text that looks like a command or a web request, a file sent twice or cut at each byte, and input after `FINISH`.
- Nine shapes of exam near the 256 KiB limit, in 26 versions, with and without 1 MiB of corrections. Each took under half a second.
- Forty large exams at once, a slow reader, a stop in the middle of a section, and README.md's examples, whose papers were the same after a restart.
- Nine minutes of silence, which is allowed, and ten, which gets `BYE`. A client that reads none of a large reply for a minute is cut off by the server library, without `DONE`.
