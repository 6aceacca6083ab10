EXAM 4 2027 Life science quiz

SECTION Animals
QUESTION 2 Which of these is a mammal?
OPTION Whale
OPTION Shark
OPTION Bat
ANSWER Both A and C
LAST OPTION None of the above

PASSAGE A honeybee that finds flowers dances when she gets home.
MORE The longer she waggles, the farther away they are.
QUESTION 1 When does a bee dance?
ANSWER After she finds flowers
OPTION Before it rains
OPTION When the hive is cold
QUESTION 1.5 What does a long waggle mean?
ANSWER The flowers are far away
OPTION The flowers are sweet
OPTION A wasp is near
END PASSAGE
END SECTION

SECTION Food
QUESTION 1 What are sweet peppers rich in?
LITERAL ANSWER Vitamins A and C
OPTION Fat
OPTION Protein
OPTION Salt
END SECTION

FINISH
