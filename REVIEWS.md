# Reviews
Bugs 1 to 6 below have been fixed, by [refusing those wordings](README.md#more-wordings-that-are-refused). The owner has decided that the `split_passage` refusal stays, and that the other points change nothing in the program.

## 2027-01-06, at 0966fd2

### Bugs, worst first
All three are about an option's wording.

**1. A close relative of "all of the above" is shuffled, with no warning.**

    EXAM 4 1 T
    SECTION s
    QUESTION 1 Which is a mammal?
    ANSWER Whale
    OPTION Shark
    OPTION Trout
    OPTION None of the animals listed above
    END SECTION
    FINISH

- Right: `REFUSED section 1 unpinned_above line 7`. README.md says that "All of the above" and the like are refused unless they're `LAST` or `LITERAL`.
- Got: `OK`, and no `CHECK` line. Version 3 has A Shark, B Trout, C None of the animals listed above and D Whale. So C is true on that paper alone, yet `SHEET 3 C Bo` gets `points 0`.
- "All three above", "All of the animals listed above", "None of the reasons given above" and "All of the earlier options" are accepted too. As the `ANSWER`, each was printed as option A, with nothing above it.

**2. Letters that aren't a list are sorted, so the key points to a false statement.** In the same exam, make the options these:

    OPTION Whale
    OPTION Shark
    OPTION Trout
    ANSWER The correct answer is A, B and C are wrong

- Right: the first letter names Whale on every version (rule 6 of NOTES.md), as it does when the letters have `@`. Or else the option is refused as doubtful.
- Got: it names Trout or Shark on all four. Version 1 has "The correct answer is B, C and D are wrong", where B is Trout and D is Whale. There's a `rewritten` line, but she did mean the letters as references, so it gives her no reason to mend anything.
- "The answer is A and B is wrong" is sorted too. On version 1 it says that the answer is Shark and that Whale is wrong.

**3. Some marked ranges are shuffled, with no warning.** Make the options Whale, Bat, Dog and `ANSWER @A up through @C`.

- Right: `REFUSED section 1 letter_range line 7`. README.md says that a range is refused because it can't be shuffled.
- Got: `OK`, and no `CHECK` line. Version 3 has A Bat, B Dog, C Whale and the answer "C up through B", which leaves out Bat.
- So do `@A till @C`, `@A until @C`, `@A ~ @C`, and `@A-@C` when its hyphen is U+2010, U+2011 or U+2212.

### For the owner to decide
README.md or NOTES.md allows each of these, but each could hurt someone.
- **True/false questions can give away a section's other answers.** A section had 10 pinned true/false questions, half of them true, and 10 with four options. On all 26 versions, none of those 10 had its answer at A or B. With 20 true/false questions and 10 with three options, all 10 answers were C on every version. Should letters be spread only among questions with the same number of options? That would change old papers (rule 7).
- **A small edit before `MARK` gives wrong marks, with no warning.** A perfect sheet for 20 questions got 4 points once `LAST` was put before the first question, and 6 with another seed. Neither got a `DOUBT`. Should the papers carry a code that `MARK` can check?
- **Some references go wrong with no `CHECK` line.** I saw that with "A is the best answer", "AC", "The first two", a `LAST` "The previous option", and a question that asks "Why is option @A wrong?". "B is the best answer" does get a line.
- **"Both A and B above" may move above the options that it names.** It was printed as option A, "Both C and D above". Its letters are right.
- **A sheet with no answers can be marked.** With four questions, `SHEET 1 Anna Lee` scores the answers A, N, N, A for "Lee".
- **`split_passage` refuses a `LAST QUESTION`** that the ticket would allow "wherever I could write a `QUESTION`". This is still the open question in NOTES.md.

### What else I tried
None of this found a bug. It was all against the built server.
- 2,000 random exams, with passages, `LAST` questions, pins, references, `REDO` and up to 26 versions. A separate checker judged every paper and key and the spread of letters, and worked out the whole reply to `MARK`, with `CREDIT`, `DROP` and `DOUBT`. Just the 331 that would split a passage were refused.
- Odd points, invisible and control characters, text that looks like a command or a web request, a file sent twice or cut at each byte, and input after `FINISH`.
- Nine shapes of exam near the 256 KiB limit, in 26 versions, with and without 1 MiB of corrections. Each took under half a second.
- Forty large exams at once, a slow reader, a stop in the middle of a section, and README.md's examples, whose papers were the same after a restart.
- Nine minutes of silence, which is allowed, and ten, which gets `BYE`. A client that reads none of a large reply for a minute is cut off by the server library, without `DONE`.

## 2027-01-06, second review, at c34e5cc
The code is as it was for the review above, whose findings still stand. These are new.

### Bugs, worst first

**4. Two different options are printed the same, and only one earns the points.**

    EXAM 4 1 T
    SECTION s
    QUESTION 1 Which are the predator and the prey, in that order?
    OPTION Fox
    OPTION Rabbit
    ANSWER A and B
    OPTION B and A
    END SECTION
    FINISH

- Right: the last two options stay different, as they do when their letters have `@`, or else the section is refused. NOTES.md lets a plain list be sorted, but no student can tell an answer from a wrong option that has the same words.
- Got: they're the same on all four versions. Version 1 has `OPTION A C and D` and `OPTION B C and D`. With `MARK`, `SHEET 1 A Al` gets 1 point and `SHEET 1 B Bo` gets 0.
- Both get a `rewritten` line, but she did mean the letters as references. Unlike bug 2, each option really is a plain list.

**5. An `@` mark is ignored in languages that put no space beside the letter.** In the same exam, ask "Which is a mammal?" with these options. The last is Japanese for "both A and C".

    OPTION Whale
    OPTION Shark
    OPTION Bat
    ANSWER @Aと@Cの両方

- Right: it names Whale and Bat on every version (rule 6 of NOTES.md), or else it's refused. README.md says to put `@` right before each letter, and gives that as the cure for a reference that isn't in English.
- Got: `OK`, and no `CHECK` line. The option is printed as written, `@` and all, while the others move. On version 2, A is Shark and C is the option itself.
- The Chinese `@A和@C都对` does the same. The Korean `@A와 @C` is half rewritten, also with no warning: version 2 has "@A와 B", which is Shark and Bat.
- NOTES.md says that an `@` joined to the word before it isn't a mark, but the first `@` in each of these has nothing before it. `@A と @C の両方` works, though nothing tells her to add the spaces.

**6. An unmarked range that's written with dots has its ends rewritten.** Make the options Whale, Bat, Dog and `ANSWER All of A...C`.

- Right: it's refused, as `All of A-C` and `All of @A...@C` are, since a range can't be shuffled.
- Got: a `rewritten` line and `OK`. Version 3 has A Bat, B Dog, C Whale and the answer "All of C...B", which leaves out Bat.
- So do `Options A..C` and `A . . . C are all correct`. This is like bug 3, but with no `@`.

### For the owner to decide
- **A `LAST QUESTION` can have the same answer at the same number on every paper.** A section had 39 questions with four options, and a `LAST` one with five. Its answer was E on all 26 versions, for each of 100 seeds, so the hardest question can be copied from any neighbor. NOTES.md only warns of "a very short exam". It needs no `LAST` or pin to be guessable: among 16 questions with four options, four with five were always E. Should an even spread still come first here? Changing that would change old papers (rule 7).
- **Versions of a true/false quiz can have the very same key.** With pinned options, half of them true, and four versions, two keys were equal for 69 of 300 seeds with six questions, and for 6 of 300 with ten. Should she be told, so that she can try another seed?
- **`DOUBT` often names honest students on a short quiz.** I made 2,000 sheets for each of three quizzes of ten questions, and none was copied. With true/false questions, four versions and 70% right, 358 got a `DOUBT`. With four options and 60% right, 304 did on 26 versions, and 9 on four. That follows the rule, but README.md names only copying or a wrong version as causes. Should it name chance too?
- **README.md's bash command hangs on a file with no newline after `FINISH`,** as many editors save it. It waited ten minutes, and got `BYE nothing arrived for too long` and no papers. A client that closes its sending side does get them.
- **A section can't be taken back.** If she mends a refused section 1 and sends it with `SECTION`, `FINISH` still tells her to send it with `REDO`. Once she does, every paper has its questions twice, as sections 1 and 2. An empty `REDO` is refused, so she has to start again.

### What else I tried
None of this found a bug. It was all against built servers.
- Rule 7, against builds of five earlier releases (79b545f, 63581d4, 46c6e0f, a9e19c0 and d590209). 300 random exams got the same papers from each, letter for letter, and the same marks from the last.
- On those exams, asking for more versions left the first ones alone, and changing one section didn't reorder another's questions. Neighboring seeds, versions and sections never shared an order of 20 questions.
- 100,000 options made from awkward pieces, such as loose accents, emoji and unmatched parentheses, looking only for a crash. Lines of 16 KiB that repeat one such piece took at most 0.3 seconds for an exam.
- A file sent a byte at a time with a byte order mark and CRLF, an indented one, UTF-16, and CR alone. An `ERR` reaches a client that's still sending megabytes.
- 150 clients that reset the connection during a large job, a full server and its recovery, and a stop while the papers were being sent.
- Every question dropped, a `CREDIT` after a `DROP`, huge numbers in `SHEET` and `DROP` lines, and the same sheet twice.
