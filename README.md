# Exam Versions and Keys

A TCP server that turns a teacher's multiple-choice questions into several shuffled papers, each with its answer key and point total. It spreads the correct answers across the letters, and rewrites options such as "both A and C" to fit. It saves nothing: the same questions and seed give the same papers again, which is also how it [marks your students' answer sheets](#marking-answer-sheets).

    stet build
    tmp/main --listen 127.0.0.1:7070

Write an exam in a text file, such as [examples/short.txt](examples/short.txt). Its first line asks for two versions, gives a seed for the shuffle, and names the exam.

    EXAM 2 2 Animals quiz
    SECTION Mammals
    QUESTION 2 Which of these is a mammal?
    OPTION Whale
    OPTION Shark
    OPTION Bat
    ANSWER Both A and C
    QUESTION 1 Which of these lays eggs?
    ANSWER Platypus
    OPTION Otter
    END SECTION
    FINISH

Send it with any TCP client. This does it from bash, in a second terminal:

    { awk 1 examples/short.txt >&3; sed '/^MISSING/q' <&3; } 3<>/dev/tcp/127.0.0.1/7070

The reply has each version, followed by its key:

    OK exam versions 2
    CHECK section 1 line 7 rewritten: Both A and C
    OK section 1 questions 2 points 3
    VERSION 1 Animals quiz
    SECTION 1 Mammals
    QUESTION 1 2 Which of these is a mammal?
    OPTION A Shark
    OPTION B Whale
    OPTION C Both B and D
    OPTION D Bat
    QUESTION 2 1 Which of these lays eggs?
    OPTION A Platypus
    OPTION B Otter
    KEY 1 C 1.1
    KEY 2 A 1.2
    TOTAL 3
    VERSION 2 Animals quiz
    SECTION 1 Mammals
    QUESTION 1 1 Which of these lays eggs?
    OPTION A Otter
    OPTION B Platypus
    QUESTION 2 2 Which of these is a mammal?
    OPTION A Shark
    OPTION B Bat
    OPTION C Both B and D
    OPTION D Whale
    KEY 1 B 1.2
    KEY 2 C 1.1
    TOTAL 3
    DONE

**Read the reply's `CHECK` lines before you print.** Each is [a guess about a letter](#before-you-print), and a wrong guess spoils a key.

There's no sign-in or encryption, so keep it on a network that students can't listen to.

## What you send
A connection carries one exam, as lines of UTF-8. Blank lines, and lines that begin with `#`, are skipped.

| Line | Meaning |
|-|-|
| `EXAM versions seed title` | Comes first. It asks for 1 to 26 versions, and the seed is a whole number below 2^64. |
| `SECTION title` … `END SECTION` | A section. Its questions are shuffled within it. |
| `QUESTION points text` | A question, worth 0 to 1000 points, to two decimal places. |
| `LAST QUESTION points text` | A question that [stays at the end of its section](#questions-that-stay-last). |
| `OPTION text`, `ANSWER text` | Its 2 to 26 options, which count as A, B, C and so on. Exactly one is the `ANSWER`. |
| `LAST OPTION text`, `LAST ANSWER text` | A pinned option. Write these after the others. Pin them all to keep "True, False" in order. |
| `LITERAL OPTION text`, `LITERAL ANSWER text` | An option to print as it's written. It can be `LAST` too. |
| `PASSAGE text` … `END PASSAGE` | A passage and the questions that share it. The next passage or the section's end closes it too. |
| `MORE text` | Another line of the passage or question just above. |
| `REDO number title` … `END SECTION` | Replaces a section that you've already sent. |
| `FINISH` | Asks for the papers. |

A line may have 16 KiB, and an exam 500 sections and 256 KiB. The lines for [marking](#marking-answer-sheets) are below.

### Questions that stay last
- Put `LAST` before a `QUESTION`, wherever it is in its section. Several end the section in the order that you wrote them, and the other questions are shuffled ahead of them.
- It's otherwise a question like the rest. Nothing on the paper shows the mark, and `KEY`, `CREDIT`, `DROP` and `ITEM` name it by where you wrote it.
- Under a passage, it takes the passage and the passage's other questions along, and they come right before the `LAST` questions.
- So a passage can't have both kinds of question if it's below another `LAST QUESTION` in its section, since that one would split it. The section is refused with `split_passage`. Mark all of the passage's questions or none, or write it above the section's first `LAST QUESTION`.

### Options that name other options
- An option that only names others in plain words is rewritten for you, as are "both A and C", "neither (a) nor (b)" and "B but not D".
- In any other wording, put `@` right before each such letter, as in `@A, but only in winter` or `(@a) as well as (@c)`.
- Other letters are left alone, as in "Vitamin C". So is a reference that the server doesn't notice, such as "larger than B", "a-c" or one that isn't in English, and it's wrong on the papers unless you mark it.
- A doubtful option is refused until you add `@` or `LITERAL`. "Vitamins A and C" is one, as are "both 'A' and 'C'", "(a), (c)" and "B is a correct answer". So is "both A and B" in a question about points A and B.
- `Both @A and C` is refused for its missing mark, and `@A through @C` because a range can't be shuffled. Name each option instead.
- "All of the above" and the like are refused unless they're `LAST` or `LITERAL`. `LAST` is only right if you mean all of the options above, since it doesn't keep their order. Name "the previous option" or "the first two" by letter, with `@`.
- Letters in a question or a passage are never rewritten.

### More wordings that are refused
Each of these would spoil a paper, so it's refused at its line, unless it's `LITERAL`. If an earlier release accepted it, marking it `LITERAL` gives you your old keys back. Its letters then count as being used for something else, so a plain reference beside it may need `@` too, which changes no key. Each rule is a simple one, so read your papers for what it misses.

- **"None of the animals listed above"** gets `unpinned_above`, as does any option that isn't `LAST`, whose first word is all, none, both, neither, either or any, and which has above, below, earlier, previous or preceding as a later word, capital or small. That takes in "All above 50 kg", which you can mark `LITERAL`.
  - It misses other words, as in "Each animal listed above", "Two of the earlier ones" and "All of these", which are shuffled with no warning.
- **`@Aと@Cの両方` and `josé@b.com`** get `unclear_reference`. Wherever `@` is followed by one of the question's letters, the server looks at the characters on either side of those two. It refuses the option if one is an accent or a letter outside A to Z, and neither is a plain A to Z or 0 to 9. Put spaces around the `@` and its letter, as in `@A と @C の両方`, or mark an address `LITERAL`.
  - It misses a mark that touches a plain letter or any digit, as in `@Aand`, `2@Aと` and `@A２`, and a full-width `＠` or `Ａ`. Those are printed as written, perhaps with no warning.
- **"The answer is A and B is wrong"** gets `unclear_reference`, as does any option whose letters would be sorted, if it has "is" or "are" both before its first letter and after its last. Put `@` before each letter, which keeps them in your order.
  - It misses two statements that lack one of those verbs, as in "The answer is A and B wrong". Their letters are sorted, with only a `rewritten` line.
- **"A and B" beside "B and A"** gets `unclear_reference`, as does any option whose letters would be sorted, if another option of that question has the same words, whatever their case, spacing or punctuation, and names the same options in another order. The other one may have `@` marks. You're told the first such line. Put `@` before the letters of both.
  - It misses an order that matters when no such option is there, or when the words differ, as in "A and B" beside "Both B and A" or "B & A". Their letters are sorted, with only a `rewritten` line. It also misses a pair that each lack a mark, as "@A beats @B beats C" and "C beats @B beats @A" do, which some versions print alike.
- **`@A up through @C`** gets `letter_range`, as `@A-@C` does. So do till, until, a minus sign and any kind of hyphen, dash or tilde. With no marks, an option that would be rewritten gets `unclear_reference` if it has just two or more dots, spaced or not, between two letters, as in "All of A...C". Name each option instead.
  - It misses other ranges, such as `@A up until @C`, `between @A and @C`, `@A から @C` and "Option A ... option C", whose ends are rewritten. "A till C" and "All of A…C", with no marks, are printed as written, with a `kept` line.

## What comes back
| Reply | When |
|-|-|
| `OK exam versions 4` | After `EXAM`. |
| `CHECK section 1 line 8 rewritten: Both A and C` | Just before a section's `OK`, for each option that you should look at, in the order of your lines. It says `rewritten` or `kept`, and has the option as you wrote it. |
| `OK section 1 questions 3 points 4.5` | After `END SECTION`. |
| `REFUSED section 1 code line 9: advice` | In place of those, if the section has a mistake. Send it again with `REDO`. |
| `MISSING section 1: advice` | After `FINISH` or `MARK`, while a refused section hasn't been replaced. |
| `ERR code line 9: advice` | After a mistake outside a section, a command out of order or too much input. The connection closes. |
| `BYE reason` | If the server is busy or stopping, or you've been silent for ten minutes. |

Otherwise `FINISH` gets each version, then `DONE`, and the connection closes. Without `DONE`, the reply was cut short. Here is part of the example's second version:

    VERSION 2 Life science quiz
    SECTION 1 Animals
    QUESTION 1 2 Which of these is a mammal?
    OPTION A Shark
    OPTION B Whale
    OPTION C Both B and D
    OPTION D Bat
    OPTION E None of the above
    PASSAGE 2-3 A honeybee that finds flowers dances when she gets home.
    …
    KEY 1 C 1.1
    KEY 2 B 1.3
    KEY 3 A 1.2
    KEY 4 D 2.1
    TOTAL 5.5

`QUESTION` has its number and its points, and `PASSAGE` the numbers of its questions. `KEY 2 B 1.3` says that question 2's answer is B, and that you wrote it as section 1's third question.

### Before you print
Wording can't always settle whether a letter names an option, so the server shows you its guesses. A `CHECK` line refuses nothing and needs no answer, and `FINISH` gives you the papers whether or not you've read it. If a guess is wrong, mend the option and send its section again with `REDO`, or send the whole file again.

| It says | What the server did | If that's wrong |
|-|-|-|
| `rewritten` | It took a letter with no `@` for a reference, which follows its option from paper to paper. You're told even if nothing moves. | Mark the option `LITERAL`, as for the hepatitis viruses "A and B". |
| `kept` | It took no unmarked letter for a reference, but the option has a lone letter that could be one. | Put `@` before each letter that names an option, as in `@A followed by @C`. |

A lone letter is one of that question's own (A to D, if it has four options), capital or small, with no `@` mark and no letter or digit of any alphabet right before or after it.

**`CHECK` lines don't catch these,** which can still make a paper wrong with no warning:
- An "A" or "a" with a space after it, which is taken for the article, as in "A is larger".
- A letter that touches another letter or a digit, as in "AC", "B2" or "比B大", or that isn't a plain A to Z, such as a Cyrillic "В".
- An option that's named without its letter, as in "the first two" or "1 and 3", or "the previous option" once it's marked `LAST`.
- Anything in a `LITERAL` option, a question or a passage.
- An `@` that you didn't mean as a mark, or put before the wrong letter.

## Marking answer sheets
Send the exam again, with your class's answers and `MARK` in place of `FINISH`. This marks [examples/class.txt](examples/class.txt):

    { awk '!/^FINISH/' examples/quiz.txt examples/class.txt >&3; sed '/^MISSING/q' <&3; } 3<>/dev/tcp/127.0.0.1/7070

**Send the exam unchanged,** with the same seed and any `REDO`s. The server makes the papers again from what you send, and can't tell if they differ from those that you handed out. If they do, the marks are wrong.

**Mend a wrong key with `CREDIT`.** Don't move the `ANSWER`, since that changes the papers.

These lines come after `EXAM`, outside a section, in any order. They're judged at `MARK`, against the exam as it then stands, and `FINISH` ignores them.

| Line | Meaning |
|-|-|
| `SHEET version answers name` | One student's sheet. The answers are one character for each question, in that paper's order: a letter, capital or small, or `-` for a blank. Commas among them are ignored. Names may repeat. |
| `CREDIT 1.2 B C` | Just these options earn that question's points, in place of its `ANSWER`. Name the question as a `KEY` line does, and letter its options as you wrote them, not as on a paper. |
| `DROP 1.2` | The question counts for nobody, and its points come off the total. Of several `CREDIT` or `DROP` lines for one question, the last stands. |

They don't count toward the exam's 256 KiB. They may have 1 MiB of their own, and 5,000 sheets, beyond which it's `ERR too_large`.

After its sections' usual replies, the example gets this, and the connection closes:

    SCORE version 1 points 5.5 missed none: Ann Lee
    SCORE version 2 points 3.5 missed 3,4: Bo
    SCORE version 4 points 2 missed 2,3: Cy
    ITEM 1.1 right 2 blank 0 A 1 B 0 C 0 D 2 E 0
    ITEM 1.2 right 2 blank 1 A 2 B 0 C 0
    ITEM 1.3 right 2 blank 1 A 2 B 0 C 0
    ITEM 2.1 right 2 blank 0 A 2 B 0 C 1 D 0
    CLASS sheets 3 mean 3.67 total 5.5
    DONE

| Reply | Meaning |
|-|-|
| `SCORE` | One for each sheet, in your order. `missed` has the numbers, on that student's paper, of the questions that were wrong or blank, apart from dropped ones. A letter that the question doesn't have counts as a blank. |
| `DOUBT fits version 2: Di` | Follows a `SCORE` if another version would give that sheet more right answers, and more than half of the questions that aren't dropped. The student may have copied, or written the wrong version. It names the version that gives the most, the lowest on a tie, and changes no mark. |
| `UNMARKED code line 33: advice` | In place of a mistyped sheet's `SCORE`. The code is `missing_text`, `no_such_version` or `bad_answers`, and the sheet counts in nothing below. |
| `ITEM` | One for each question, in the order that you wrote them. It counts the students on all versions who chose each option, lettered as you wrote them. A dropped question has `dropped` in place of `right 2`. |
| `CLASS` | How many sheets were marked, their mean to two places (halves up, and 0 with no sheets) and the exam's total. |
| `ERR no_such_question`, `ERR no_such_option` | In place of all of those, with the line number of a `CREDIT` or `DROP` that's mistyped or names what isn't there. |

## What's proved
These hold for any exam and any seed. They don't promise that an option still means the same once it's shuffled: see [where the proofs stop](#where-the-proofs-stop).

**Collecting your lines** (src/protocol.stet and src/session.stet)
- An option is `ANSWER`, `LAST` or `LITERAL` just when that word comes before its text, and a question is `LAST` just when its line begins with that word.
- Each line goes to the section that's open, and `REDO` replaces only the section that it names. A section with a line that can't be parsed is never accepted.
- The papers are made from all of your sections, in order.
- `MARK` gets those same sections, and every `SHEET`, `CREDIT` and `DROP` line, in order and with its line number.

**Reading a section that's accepted** (src/reading.stet, src/references.stet and src/session.stet)
- It has each of your questions once, with its text, its points, any `LAST` and its options in order.
- Each question is under the passage that you wrote it under, or under none if none was open.
- Its `LAST` questions can end it, in your order, without splitting a passage.
- The answer is the option that you marked `ANSWER`, and the pinned options are those marked `LAST`.
- If two of a question's options have exactly the same words around their references, and name the same options in different orders, neither is taken for a list to be sorted. Two that differ in case, spacing or punctuation are only tested.
- An option keeps its words, apart from the `@` marks on its references. Each reference names the letter that you wrote there, and a `LITERAL` option has none.
- If a letter with no `@` right before it is taken for a reference, the reply that accepts the section has a `rewritten` line with that option's line number and text.

**Making a version** (src/exam.stet, src/paper.stet, src/spreading.stet and src/item.stet)
- Each question is there exactly once, in its own section, and the total is the exam's.
- Each passage is grouped with all of its questions and no others.
- A section that was accepted ends with its `LAST` questions, in the order that you wrote them.
- Each of a question's options is there exactly once, and a pinned one hasn't moved.
- The key points to the option that was marked correct.
- The new letters for a reference lead to the options that its old letters did. They keep their order, unless the server takes the option for a plain list such as "A, B and C", whose letters it sorts.
- In a section that was accepted, two options that have exactly the same words around their references, and name the same options in different orders, are never printed alike.
- Spreading the answers always finds a letter for each one, without moving a pinned option.

**Printing it** (src/printing.stet)
- The text is exactly that version: its number and your title, its questions numbered from 1, each passage right before its questions, each option after its letter, and then the key and the total.
- A printed option has its own words, with those new letters in them.
- Each `KEY` line has the letter of the answer to the question that's printed with that number.

**Scoring a sheet against a version** (src/scheme.stet, src/scoring.stet, src/item.stet and src/marking.stet)
- A question is marked by the last `CREDIT` or `DROP` that names it, or else by its `ANSWER`.
- A sheet gets the points of just those questions where a credited option is at the student's letter. It misses all the others that aren't dropped.
- With no `CREDIT` or `DROP` for a question, just the letter on that version's key earns its points, capital or small.
- Two sheets that choose the same options get the same points, on any two versions.
- A `DOUBT` follows [its rule above](#marking-answer-sheets), and the mean is rounded to two places, halves up. Gathering the counts and points that they're worked out from is only tested.

### Where the proofs stop
- They say what an accepted exam gives, and not that a valid exam is accepted.
- They don't cover how a line's command, numbers and text are picked out, or how a number of points is written out.
- They cover each step by itself. Passing one step's result to the next, and sending you every version, is only tested.
- They don't say which letters in an option are references, even those with `@`. Nor do they say which references are a plain list or a range, or which options speak of those above them. The server judges that from the wording, and [can get it wrong](#more-wordings-that-are-refused).
- They don't say which options get a `kept` line, that no `CHECK` line is needless or out of order, or whether an `@` is a mark or part of an address.
- They don't say that `MARK` makes the papers that `FINISH` did, or that each sheet is scored against its own version.
- They don't cover how a `SHEET`, `CREDIT` or `DROP` line is read or when it's refused, the `ITEM` counts, the total on the `CLASS` line, or how the marks are written out.
- They don't say that anything is shuffled, how the answers are spread, or that a later release gives the same papers.
- They rely on Stet's libraries, and don't promise that a reply is finished. The server checks as it runs that no count or total overflows, that an option's text is cut in valid places, and that a question's letters are all among its options. A failed check would end that connection without `DONE`.

### What's only tested
What the proofs leave out is only tested, as are the limits and the replies to mistakes.
- src/audit.tests checks rules 1 to 8 and 11 of NOTES.md on the server's replies to generated exams, from the text alone. They have 1 to 26 versions, `REDO`, `LITERAL`, `MORE` and `LAST QUESTION`, and options that name later options or ones that name others.
- src/exam.tests tries every mix of passages and `LAST` in a section of up to four questions. Each has to get all of the orders that the rules allow and no others, and to be refused just when there's none.
- src/by_hand.tests marks generated classes from the text of their printed papers, and the server's whole reply has to match. It also has students choose the same options on every version.
- src/guesses.tests puts options together from awkward pieces, and works out from its characters and its papers the `CHECK` line that each should get, and whether its `@` needs spaces.
- src/meanings.tests puts together wordings whose meaning is known: options about those above, marks beside other scripts, two statements in one option, pairs that differ in order, and ranges. Each has to be refused, or mean the same on every version.
- src/references.tests and src/places.tests try many spellings of a reference, and of "all of the above". Each has to be rewritten or refused.
- src/main.tests fixes every version of four exams, letter for letter, so that a release that changed them would fail. They are the example, a long one, and test/golden/mixed.txt with and without `LAST` questions. It also checks on generated exams that `LITERAL` changes no key.
- test/run.py sends the largest exams and classes, and many at once, to the built server. One comes from a client that reads nothing until it has sent it all.

## The code
In src/, **talk** handles a connection, **protocol** parses a line, and **session** collects the sections. **reading**, **references** and **places** turn a section's lines into the types of **exam**, and **mistake** lists what they may refuse. **paper** makes a version, with **spreading** to choose each answer's letter and **item** to order the options. **printing** writes it out. For `MARK`, **class** holds the sheets and corrections, **scheme** settles what earns each question's points, and **scoring** lays one paper over a sheet. **marking** does that for every version, and **report** writes the marks out.
