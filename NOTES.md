# Notes

## Open questions
- The spec has the teacher mark answers, passages and pinned options, but not references. So how is "both A and C" told from "vitamins A and C"? The server rewrites what is plainly a reference, and refuses a doubtful option until she marks it one way or the other, since a wrong guess would spoil a key. It only knows English, and leaves an unmarked letter in other wording ("larger than B", "a-c", "A y C") as she wrote it. It also rewrites "A and C" when the letters are vitamins, unless the question or its other options mention every one of them in the same case. Either mistake spoils a key without a warning. Should she have to mark every reference, or every option that has a lone letter? That would end the guessing, and refuse many exams that are accepted today.
- May a later release refuse an exam that an earlier one accepted? It may where an option is doubtful, although rule 7 says otherwise. Marking that option `LITERAL` gives her the old keys back. Adding `LAST` doesn't.
- Should a question's own text be able to name an option, as in "Why is option A wrong?" It can't: it's printed as it is, even with `@`, while the options move. The alternative is to rewrite or refuse it. For now she has to pin all of its options.
- Should "the previous option" be refused even when it's `LAST`? It's accepted, though the option before it changes.
- Does an even spread matter more than one that can't be guessed? It does, so a section of four questions with four options has one answer at each letter, and a student who knows three can tell the fourth. Loosening that would change every key.
- Can everyone who reaches the server be trusted? They're taken to be. One machine on its network can hold every connection by sending a line every few minutes, and the others then get `BYE`. A limit for each address, or on a connection's whole time, would also cut off a school behind one address or a slow typist.
- What are "passing questions"? They're taken to be questions that pass through the server, so nothing is saved and there are no accounts.
- Is it always four versions? The spec also says "several", so she chooses the number.
- May the questions under one passage change places with each other? They do.

## Rules that must always hold
1. Every version has each of my questions exactly once, in the section where I put it.
2. Every version is worth the same total points.
3. The key always points to the option that I marked correct.
4. Questions that share a passage stay together, right after it.
5. An option that I pinned never moves, and no option is lost or repeated.
6. An option such as "both A and C" names the same options on every version.
7. The same questions and seed always give me the same papers, in later releases too, since that's how I get a lost key back.

## Other rules
- Sections stay in the order that she sent them, and question numbers run on through the whole paper.
- Where questions have the same number of movable options and no pinned answer, each of those letters is the answer equally often, to within one, in each section and on the whole paper. Otherwise a section's other questions make up the difference as far as they can.
- Versions avoid having the same letter at the same question number, but an even spread comes first. So on a very short exam they may still agree.
- Asking for more versions leaves the first ones as they were. Changing one section doesn't reorder another's questions, though it may reorder their options.
- A rewritten letter is a capital. A plain list of letters is put back in alphabetical order, but letters marked with `@` keep theirs, as do those of "(A, B) or C", "A or (B is false)" and "A, and B is false".
- Once an option has a letter marked with `@`, its unmarked letters are left alone, unless it seems to lack a mark, as "both @A and C" does. That's refused, and "vitamin A and @C" isn't. An `@` that's joined to the word before it, as in `a@b.com`, isn't a mark.
- An option that names others is shuffled like any other unless it's pinned. It can't name itself, or a later option that also names others.
- A question or a passage that says "see question 3" is printed as it is.
- A refused section reports one mistake at a time. A refused `REDO` leaves its section missing, even if that had been accepted before.
- A first line that looks like a web request is turned away, even if it's a comment such as `# quiz HTTP/2`.
- Comments and replaced sections count toward the limit on an exam's size.
