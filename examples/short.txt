EXAM 2 2 Animals quiz
SECTION Mammals
QUESTION 2 Which of these is a mammal?
OPTION Whale
OPTION Shark
OPTION Bat
ANSWER Both A and C
QUESTION 1 Which of these lays eggs?
ANSWER Platypus
OPTION Otter
END SECTION
FINISH
