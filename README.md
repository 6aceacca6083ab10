# Exam Versions and Keys

This server turns a teacher's multiple-choice exam into several shuffled papers, each with its answer key and point total. It spreads the correct answers across the letters, and rewrites options such as "both A and C" to fit. It can also [mark your students' answer sheets](#marking-answer-sheets). It saves nothing, since the same exam and seed always give the same papers.

## Making papers
Build the server and start it. It has no sign-in or encryption, so keep it on a network that students can't listen to.

    stet build
    tmp/main --listen 127.0.0.1:7070

Write an exam in a text file, such as [examples/short.txt](examples/short.txt). Its first line asks for two versions, gives a seed for the shuffle, and names the exam. Each question has its points and then its options, of which the correct one is the `ANSWER`.

    EXAM 2 2 Animals quiz
    SECTION Mammals
    QUESTION 2 Which of these is a mammal?
    OPTION Whale
    OPTION Shark
    OPTION Bat
    ANSWER Both A and C
    QUESTION 1 Which of these lays eggs?
    ANSWER Platypus
    OPTION Otter
    END SECTION
    FINISH

Send it with any TCP client. This does it from bash, in a second terminal:

    { awk 1 examples/short.txt >&3; sed '/^MISSING/q' <&3; } 3<>/dev/tcp/127.0.0.1/7070

The reply has each version, followed by its key:

    OK exam versions 2
    CHECK section 1 line 7 rewritten: Both A and C
    OK section 1 questions 2 points 3
    VERSION 1 Animals quiz
    SECTION 1 Mammals
    QUESTION 1 2 Which of these is a mammal?
    OPTION A Shark
    OPTION B Whale
    OPTION C Both B and D
    OPTION D Bat
    QUESTION 2 1 Which of these lays eggs?
    OPTION A Platypus
    OPTION B Otter
    KEY 1 C 1.1
    KEY 2 A 1.2
    TOTAL 3
    VERSION 2 Animals quiz
    SECTION 1 Mammals
    QUESTION 1 1 Which of these lays eggs?
    OPTION A Otter
    OPTION B Platypus
    QUESTION 2 2 Which of these is a mammal?
    OPTION A Shark
    OPTION B Bat
    OPTION C Both B and D
    OPTION D Whale
    KEY 1 B 1.2
    KEY 2 C 1.1
    TOTAL 3
    DONE

`QUESTION` has its number and its points. In version 2, `KEY 1 B 1.2` says that question 1's answer is B, and that you wrote it as section 1's second question.

**Read the reply's `CHECK` lines before you print.** Each is [a guess about a letter](#check-lines), and a wrong guess spoils a key.

## What's proved and what's only tested
These are proved for any seed and any exam that's accepted. The commands that they name are [described below](#what-you-send).
- Each section is read with the questions, points, passages and options that you wrote, and `REDO` replaces only the section that it names.
- Every version has each question exactly once, in its own section, and is worth the same total.
- A passage comes right before its questions, `LAST` questions end their section in your order, and a pinned option never moves. No option is lost or repeated.
- The printed key points to the option that you marked correct.
- An option keeps its words, and the letters that the server takes for references lead to the same options on every version. They keep their order, unless it takes them for a plain list. If one has no `@`, you get a `rewritten` line.
- Two options with exactly the same words around those letters, which name the same options in different orders, are never printed alike.
- A sheet that's scored against a version earns just the questions where it has the key's letter, unless your last `CREDIT` or `DROP` for one says otherwise. Sheets that choose the same options get the same points on any two versions.
- The class's mean, and each `DOUBT` that a sheet fits another version, follow [their rules](#marking-answer-sheets), given the right counts and points.

Each proof covers one step, such as reading a section or printing a version. Passing one step's result to the next is only tested, as are these:
- **The server judges from an option's wording** which letters are references, even those with `@`, which of them form a list or a range, and which get a `kept` line. It also judges which options speak of those above them. It [can get these wrong](#wording-rules), so no proof says that a shuffled option still means the same.
- Commands and numbers are read and written rightly, a valid exam is accepted, and each mistake and limit gets its reply.
- The papers are shuffled, their answers are spread, and a later release gives the same ones.
- `MARK` makes the papers that `FINISH` did, scores each sheet against its own version, and counts and reports the results rightly.

The proofs rely on Stet's libraries, and don't promise that a reply is finished. The server checks as it runs that no count overflows, that an option is cut in valid places, and that a question's letters are all among its options. A failed check ends that connection without `DONE`.

## What to watch for
- **Mixing numbers of options in a section can give answers away.** If ten true/false questions use up A and B, ten others with four options can have all their answers at C and D, on every version. Separate sections avoid that.
- **Two versions of a short true/false quiz can have the same key.** Compare the keys, and try another seed if they match.
- **A `DOUBT` can come by chance,** above all on a short quiz, and proves no copying.
- **Mend a refused section with `REDO`.** If you send it again by `SECTION`, it's a second section, and can't be taken back. You then have to start again on a new connection.

## What you send
A connection carries one exam, as lines of UTF-8. Blank lines, and lines that begin with `#`, are skipped. A line may have 16 KiB, and an exam 500 sections and 256 KiB. [examples/quiz.txt](examples/quiz.txt) uses more of these commands.

| Line | Meaning |
|-|-|
| `EXAM versions seed title` | Comes first. It asks for 1 to 26 versions, and the seed is a whole number below 2^64. |
| `SECTION title` … `END SECTION` | A section. Its questions are shuffled within it. |
| `QUESTION points text` | A question, worth 0 to 1000 points, to two decimal places. |
| `LAST QUESTION points text` | A question that [stays at the end of its section](#questions-that-stay-last). |
| `OPTION text`, `ANSWER text` | Its 2 to 26 options, which count as A, B, C and so on. Exactly one is the `ANSWER`. |
| `LAST OPTION text`, `LAST ANSWER text` | A pinned option. Write these after the others. Pin them all to keep "True, False" in order. |
| `LITERAL OPTION text`, `LITERAL ANSWER text` | An option to print as it's written. It can be `LAST` too. |
| `PASSAGE text` … `END PASSAGE` | A passage and the questions that share it. The next passage or the section's end closes it too. |
| `MORE text` | Another line of the passage or question just above. |
| `REDO number title` … `END SECTION` | Replaces a section that you've already sent. |
| `FINISH` | Asks for the papers. |

### Questions that stay last
A `LAST QUESTION` may be anywhere in its section. Several end it in the order that you wrote them, and the others are shuffled ahead of them. Nothing on the paper shows the mark.

Under a passage, it takes the passage along, and the passage's other questions are shuffled right before the `LAST` ones. So a passage that's below another `LAST QUESTION` can't have both kinds, and is refused at its `PASSAGE` line with `split_passage`. Mark all of its questions or none, or write it above the section's first `LAST QUESTION`.

## What comes back
| Reply | When |
|-|-|
| `OK exam versions 4` | After `EXAM`. |
| `CHECK section 1 line 8 rewritten: Both A and C` | Just before a section's `OK`, for each [guess](#check-lines), in the order of your lines. |
| `OK section 1 questions 3 points 4.5` | After `END SECTION`. |
| `REFUSED section 1 code line 9: advice` | In place of those, if the section has a mistake. Send it again with `REDO`. |
| `MISSING section 1: advice` | After `FINISH` or `MARK`, while a refused section hasn't been replaced. |
| `ERR code line 9: advice` | After a mistake outside a section, a command out of order or too much input. The connection closes. |
| `BYE reason` | If the server is busy or stopping, or you've been silent for ten minutes. |

Otherwise `FINISH` gets each version and then `DONE`, and the connection closes. Without `DONE`, the reply was cut short. A passage is printed with the numbers of its questions, as in `PASSAGE 2-3`.

## Wording rules
A *reference* is a letter in an option that names another option. These rules find references, and refuse wordings that would spoil a paper. None of them applies to a `LITERAL` option. Each is a simple rule, so read your papers for what it misses. Letters in a question or a passage are never rewritten.

If an earlier release accepted an option that's now refused, marking it `LITERAL` gives you your old keys back. Its letters then count as being used for something else, so a plain reference beside it may need `@`, which changes no key.

### Plain references
An option that only names others in plain words is rewritten for you, as are "both A and C", "neither (a) nor (b)" and "B but not D". It gets `unclear_reference` if its letters could be something else, as in "B is a correct answer", or "both A and B" in a question about points A and B.

It misses letters that mean something else when nothing in the question shows it, as with the hepatitis viruses "A and B". Those are rewritten, with only a `rewritten` line.

### The `@` mark
In any other wording, put `@` right before each reference, as in `@A, but only in winter` or `(@a) as well as (@c)`.

`@Aと@Cの両方` and `josé@b.com` get `unclear_reference`, because the `@` and one of the question's letters have an accent or a letter outside A to Z on one side, and no plain letter or digit on the other. Put spaces around them, as in `@A と @C の両方`, or mark an address `LITERAL`.

It misses a mark that touches a plain letter or any digit, as in `@Aand`, `2@Aと` and `@A２`, and a full-width `＠` or `Ａ`. Those are printed as written, perhaps with no warning.

### Doubtful letters
Other letters are left alone, as in "Vitamin C". But "Vitamins A and C", "both 'A' and 'C'" and "(a), (c)" get `unclear_reference` until you add `@` or `LITERAL`, and `Both @A and C` gets `half_marked`.

It misses references such as "larger than B", "a-c" and those that aren't in English, which are wrong on the papers unless you mark them.

### Ranges
A range can't be shuffled, so name each option instead. With an `@` on either end, it gets `letter_range` if its sign is through, thru, to, through to, up to, up through, till, until, two or three dots, a minus sign or any kind of hyphen, dash or tilde. With no marks, "A thru C", "A to C" and "A-C" get `unclear_reference`. So does a plain reference in which two letters have nothing between them but two or more full stops, spaced or not, as in "All of A...C".

It misses `@A up until @C`, `between @A and @C`, `@A から @C` and "Option A ... option C", whose ends are rewritten. "A till C", "A~C" and "All of A…C" are printed as written, with a `kept` line.

### Lists
The letters of a plain list such as "A, B and D" are put back in alphabetical order. Where that would spoil it, the option gets `unclear_reference`. Put `@` before each letter, which keeps your order.
- "The answer is A and B is wrong" is refused for having "is" or "are" both before its first letter and after its last. That misses "The answer is A and B wrong".
- "A and B" is refused beside "B and A", or any option with the same words that names the same options in another order, whatever its case, spacing, punctuation or marks. You're told the first such line, and both options need the marks. That misses an order that matters when no such option is there, or when the words differ, as in "Both B and A" or "B & A".

A list that's missed is sorted, with only a `rewritten` line. A pair that each lack a mark, such as "@A beats @B beats C" and "C beats @B beats @A", only gets `kept` lines, and some versions print them alike.

### Options about those above
"All of the above", "the previous option" and the like get `unpinned_above` unless they're `LAST`. So does any option whose first word is all, none, both, neither, either or any, and which has above, below, earlier, previous or preceding as a later word, capital or small. That takes in "All above 50 kg", which you can mark `LITERAL`.

`LAST` is only right if you mean all of the options above, since it doesn't keep their order. Otherwise name them by letter, with `@`.

It misses "Each animal listed above", "Two of the earlier ones", "None of the following animals" and "All of these", which are shuffled with no warning.

### `CHECK` lines
A `CHECK` line shows an option as you wrote it. It refuses nothing and needs no answer. If its guess is wrong, mend the option and send its section again with `REDO`.

| It says | What the server did | If that's wrong |
|-|-|-|
| `rewritten` | It took a letter with no `@` for a reference. You're told even if nothing moves. | Mark the option `LITERAL`, as for the hepatitis viruses "A and B". |
| `kept` | It took no unmarked letter for a reference, but the option has a lone letter that could be one. | Put `@` before each reference, as in `@A followed by @C`. |

A lone letter is one of that question's own, capital or small, with no `@` mark and no letter or digit of any alphabet right before or after it. These lines miss:
- An "A" or "a" with a space after it, which is taken for the article, as in "A is larger".
- A letter that touches another letter or a digit, as in "AC", "B2" or "比B大", or that isn't a plain A to Z, such as a Cyrillic "В".
- An option that's named without its letter, as in "the first two" or "1 and 3", or "the previous option" once it's `LAST`.
- Anything in a `LITERAL` option, a question or a passage.
- An `@` that you didn't mean as a mark, or put before the wrong letter.

## Marking answer sheets
Send the exam again, with your class's answers and `MARK` in place of `FINISH`. This marks [examples/class.txt](examples/class.txt), who sat examples/quiz.txt:

    { awk '!/^FINISH/' examples/quiz.txt examples/class.txt >&3; sed '/^MISSING/q' <&3; } 3<>/dev/tcp/127.0.0.1/7070

**Send the exam unchanged,** with the same seed and any `REDO`s. The server makes the papers again, and can't tell if they differ from those that you handed out. If they do, the marks are wrong. So mend a wrong key with `CREDIT`, and don't move the `ANSWER`.

These lines come after `EXAM`, outside a section, in any order. They're judged at `MARK`, against the exam as it then stands, and `FINISH` ignores them.

| Line | Meaning |
|-|-|
| `SHEET version answers name` | One student's sheet. The answers are one character for each question, in that paper's order: a letter, capital or small, or `-` for a blank. Commas among them are ignored. Names may repeat. |
| `CREDIT 1.2 B C` | Just these options earn that question's points, in place of its `ANSWER`. Name the question as a `KEY` line does, and letter its options as you wrote them, not as on a paper. |
| `DROP 1.2` | The question counts for nobody, and its points come off the total. Of several `CREDIT` or `DROP` lines for one question, the last stands. |

They don't count toward the exam's 256 KiB. They may have 1 MiB of their own, and 5,000 sheets, beyond which it's `ERR too_large`.

After its sections' usual replies, that class gets this, and the connection closes:

    SCORE version 1 points 5.5 missed none: Ann Lee
    SCORE version 2 points 3.5 missed 3,4: Bo
    SCORE version 4 points 2 missed 2,3: Cy
    ITEM 1.1 right 2 blank 0 A 1 B 0 C 0 D 2 E 0
    ITEM 1.2 right 2 blank 1 A 2 B 0 C 0
    ITEM 1.3 right 2 blank 1 A 2 B 0 C 0
    ITEM 2.1 right 2 blank 0 A 2 B 0 C 1 D 0
    CLASS sheets 3 mean 3.67 total 5.5
    DONE

| Reply | Meaning |
|-|-|
| `SCORE` | One for each sheet, in your order. `missed` has the numbers, on that student's paper, of the questions that were wrong or blank, apart from dropped ones. A letter that the question doesn't have counts as a blank. |
| `DOUBT fits version 2: Di` | Follows a `SCORE` if another version would give that sheet more right answers, and more than half of the questions that aren't dropped. The student may have copied or written the wrong version, or it may be chance. It names the version that gives the most, the lowest on a tie, and changes no mark. |
| `UNMARKED code line 33: advice` | In place of a mistyped sheet's `SCORE`. The code is `missing_text`, `no_such_version` or `bad_answers`, and the sheet counts in nothing below. |
| `ITEM` | One for each question, in the order that you wrote them. It counts the students on all versions who chose each option, lettered as you wrote them. A dropped question has `dropped` in place of `right 2`. |
| `CLASS` | How many sheets were marked, their mean to two places (halves up, and 0 with no sheets) and the exam's total. |
| `ERR no_such_question`, `ERR no_such_option` | In place of all of those, with the line number of a `CREDIT` or `DROP` that's mistyped or names what isn't there. |

## The code
In src/, **talk** handles a connection, **protocol** parses a line, and **session** collects the sections. **reading** turns a section's lines into the types of **exam**, **checks** lists its guesses, and **mistake** lists what may be refused. **dealing** goes through the versions, and **paper** makes one with **shuffling**, **spreading** and **item**. **printing** writes it out in the forms of **notation**. For `MARK`, **class** holds the sheets, **scheme** settles what earns points, **scoring** scores one sheet, **marking** scores them all, and **report** writes the marks out.

In src/wording/, **options** and **references** apply the wording rules to the words that **tokens** splits off. In the order above, the rules are **plain**, **at_signs**, **doubts**, **ranges**, **lists**, **places** and **lone_letters**. Each has its examples in its own .tests file, trial.tests is the kit for trying one, and guesses.tests works out the `CHECK` lines for generated options.

src/scenes/ tests the running server. There, audit.tests checks rules 1 to 8 and 11 of NOTES.md on generated exams, by_hand.tests marks generated classes from their printed papers, and golden.tests fixes four exams' papers letter for letter. test/run.py sends the largest exams and classes to the built server, and test/readme.py runs this page's commands.
