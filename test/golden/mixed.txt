# One of everything that affects a paper. src/scenes/golden.tests fixes the reply to this file.
EXAM 26 18446744073709551615 Mixed bag
SECTION Replaced below
QUESTION 1 No answer is marked
OPTION x
OPTION y
END SECTION

SECTION Pins and references
QUESTION 2 Which are prime?
OPTION Two
OPTION Four
OPTION Five
OPTION Seven
ANSWER A, C and D
OPTION (c) but not (a)
QUESTION 0.25 Which is even?
OPTION Same as option C
ANSWER Eight
OPTION Nine
OPTION @C, and after it @B
LAST OPTION Neither A nor D
QUESTION 1 Which is a fish?
OPTION Whale
OPTION Seal
OPTION Otter
LAST ANSWER None of the above
QUESTION 0 Is ice cold?
LAST ANSWER True
LAST OPTION False
QUESTION 1000 What is in a carrot?
LITERAL ANSWER Vitamins A and C
OPTION Vitamin D
LAST LITERAL OPTION @B
END SECTION

REDO 1 Lectura
PASSAGE Érase una vez
MORE
MORE     un lobo.
QUESTION 1 ¿Quién?
ANSWER Un lobo
OPTION Una oveja
QUESTION 1.5 ¿Cuándo?
MORE Elige una.
OPTION Ayer
ANSWER Una vez
OPTION Nunca
QUESTION 1 ¿Cuántos?
OPTION Dos
OPTION Tres
ANSWER Uno
END PASSAGE
QUESTION 3 Alone
ANSWER yes
OPTION no
PASSAGE A short one
QUESTION 1 Its only question
OPTION no
ANSWER yes
PASSAGE The last one
QUESTION 1 First of two
ANSWER yes
OPTION no
OPTION perhaps
LAST OPTION who knows
QUESTION 1 Second of two
OPTION no
ANSWER yes
END SECTION
FINISH
